// The course: six kinds of job, each of which adds one difficulty.

// `wind` runs from 0, a still day, to 3.
pub table Lesson | title: Str       | wind: Int {
  first_signal   | "First signal"   | 1
  false_peak     | "The false peak" | 0
  both_ends      | "Both ends"      | 1
  ridge          | "The ridge"      | 1
  old_survey     | "The old survey" | 2
  call_out       | "Call-out"       | 3
}

pub fn Lesson.next(self) -> Lesson? { Lesson.all.get(Int(self) + 1) }
