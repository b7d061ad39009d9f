// The course: six kinds of job, each of which adds one difficulty.
import ./places { Route }

// `wind` runs from 0, a still day, to 3.
pub table Lesson | title: Str       | wind: Int {
  first_signal   | "First signal"   | 1
  false_peak     | "The false peak" | 0
  both_ends      | "Both ends"      | 1
  ridge          | "The ridge"      | 1
  old_survey     | "The old survey" | 2
  call_out       | "Call-out"       | 3
}

pub fn Lesson.next(self) -> Lesson? { Lesson.all.get(Int(self) + 1) }

const advice_on_the_average: Text =
  "Ignore the meter's peak. The wind can fool even the average at the "
    + "edge of the green, so go on until the average is within 1 dB of expected."

// Every roof of a sign-off test has this, so that it gives nothing away.
pub const test_briefing: Text =
  "Find what's wrong and put it right. Note how things stood on arrival, "
    + "since the job card will ask. Locking off is final. {advice_on_the_average}"

pub fn Lesson.briefing(self, route: Route) -> Text {
  words: Text = match self {
    :first_signal => """
      Wanjiru has aimed the {route.far} dish, so {route.near} is yours. Sweep it from side to side
      and return to the strongest reading, or stop midway if two peaks tie. Do the same up and down,
      until the needle is in the green.
      """
    :false_peak => """
      Yesterday's crew swear this link is peaked: the reading is steady, and every nudge makes it
      worse. The customer says it crawls. Compare it with the expected signal, and decide.
      """
    :both_ends => """
      A new install, and neither dish has been aimed. Get the best you can from one roof, then
      cross to the other. Only move one dish at a time.
      """
    :ridge => """
      Both dishes are nearly right, yet the signal is poor. Look at the profile: the whole pale
      band has to clear the ground. Steel costs money, so use no more mast than you need.
      """
    :old_survey => """
      The profile looks clear, but it was surveyed nine years ago, and blue gums grow fast. Test
      each suspect by itself. There may be more than one.
      """
    :call_out => """
      A storm came through last night, and it's still blowing. Nobody knows what's wrong, or how
      old the survey is. {advice_on_the_average}
      """
  }

  words.replace("\n", " ")
}
