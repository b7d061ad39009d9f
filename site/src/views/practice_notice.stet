// Every page of a practice test has this. It doesn't say which job, since that would name a lesson.

pub view PracticeNotice(is_begun: Bool = true) {
  <p class="practice alert warning" role="status">
    "This test {if is_begun { "is" } else { "would be" }} practice, "
    "since this browser has shown a hint or the debrief for one of its jobs outside the test."
  </p>
}
