// Reads the lesson and the job from their words in an address. A part that's left out is none.
import ./job { JobNumber }
import ./lessons { Lesson }

pub data Slips { in_lesson: Bool, in_job: Bool } where in_lesson or in_job

// With no number, the address leaves the choice of job to the logbook.
pub type Address = names(Lesson, JobNumber?) | wrong(Slips)

pub fn read(lesson_word: Str?, job_word: Str?) -> Address {
  spec is_lesson_wrong = lesson_word is some(word) and every lesson: Lesson { lesson.name != word }
  spec is_job_wrong = job_word is some(word) and not (word.to_int() is some(n) and 1 <= n <= 9999)
  claim match result {
    :wrong(slips) => slips.in_lesson == is_lesson_wrong and slips.in_job == is_job_wrong
    :names(lesson, number) => lesson.name == (lesson_word else "first_signal") and match job_word {
      none => number is none
      some(word) => number is some(named) and word.to_int() == named
    }
  }

  lesson = if lesson_word is some(word) {
    Lesson.from_name(word)
  } else {
    some(Lesson.first_signal)
  }

  number = if job_word is some(word) { read_number(word) } else { none }
  in_job = job_word is not none and number is none
  if lesson is some(named) and not in_job { return :names(named, number) }
  :wrong(Slips { in_lesson: lesson is none, in_job })
}

fn read_number(word: Str) -> JobNumber? { JobNumber.of(try word.to_int()) }

// Every job has an address that opens it.
pub proof fn every_job_can_be_named(lesson: Lesson, number: JobNumber) {
  claim read(lesson.name, "{number}") == :names(lesson, number)
}
