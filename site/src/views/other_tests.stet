// Links to this browser's other tests, so that retakes show.
import ../progress
import ../rules/job { JobNumber }
import ../rules/sheet { list_others }

pub view OtherTests(number: JobNumber) {
  live listings = list_others(progress.book, number)

  <section class="others">
    <h2>"Other tests in this browser"</h2>
    if @listings.is_empty() {
      <p class="muted">"None"</p>
    } else {
      <ul>
        for listing in @listings {
          <li><a href={progress.test_link(listing.number)}>{listing.words}</a></li>
        }
      </ul>
    }
  </section>
}
