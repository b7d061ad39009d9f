// Reads the lesson and the job, or else the test, from their words in an address. A part that's
// left out is none.
import ./job { JobNumber }
import ./lessons { Lesson }
import ./sign_off { RoofIndex }

pub data Slips { in_lesson: Bool, in_job: Bool } where in_lesson or in_job

// With no number, the address leaves the choice of job to the logbook.
pub type Address = names(Lesson, JobNumber?) | wrong(Slips)

pub fn read(lesson_word: Str?, job_word: Str?) -> Address {
  spec is_lesson_wrong = lesson_word is some(word) and every lesson: Lesson { lesson.name != word }
  spec is_job_wrong = job_word is some(word) and not (word.to_int() is some(n) and 1 <= n <= 9999)
  claim match result {
    :wrong(slips) => slips.in_lesson == is_lesson_wrong and slips.in_job == is_job_wrong
    :names(lesson, number) => lesson.name == (lesson_word else "first_signal") and match job_word {
      none => number is none
      some(word) => number is some(named) and word.to_int() == named
    }
  }

  lesson = if lesson_word is some(word) {
    Lesson.from_name(word)
  } else {
    some(Lesson.first_signal)
  }

  number = if job_word is some(word) { read_number(word) } else { none }
  in_job = job_word is not none and number is none
  if lesson is some(named) and not in_job { return :names(named, number) }
  :wrong(Slips { in_lesson: lesson is none, in_job })
}

fn read_number(word: Str) -> JobNumber? { JobNumber.of(try word.to_int()) }

// Every job has an address that opens it.
pub proof fn every_job_can_be_named(lesson: Lesson, number: JobNumber) {
  claim read(lesson.name, "{number}") == :names(lesson, number)
}

pub data TestSlips { in_number: Bool, is_mixed: Bool } where in_number or is_mixed

pub type TestAddress = names(JobNumber) | wrong(TestSlips)

// This is for an address that gives a test, which mustn't give a lesson or a job too.
pub fn read_test(test_word: Str, lesson_word: Str?, job_word: Str?) -> TestAddress {
  spec is_alone = lesson_word is none and job_word is none
  spec is_number = test_word.to_int() is some(n) and 1 <= n <= 9999
  claim match result {
    :wrong(slips) => slips.in_number != is_number and slips.is_mixed != is_alone
    :names(number) => is_alone and test_word.to_int() == number
  }

  number = read_number(test_word)
  is_mixed = lesson_word is not none or job_word is not none
  if number is some(named) and not is_mixed { return :names(named) }
  :wrong(TestSlips { in_number: number is none, is_mixed })
}

// A finished test's address may name a roof, counting from 1. Any other word there is ignored.
pub fn read_roof(word: Str?) -> RoofIndex? {
  place = try (try word).to_int()
  RoofIndex.of(try place.checked_sub(1))
}
