// The first page of a sign-off test, which gives its rules and asks for a name.
import ../progress
import ../rules/job { JobNumber }
import ../rules/marks { cards_needed, roof_count, star_total, stars_needed }
import ../rules/sign_off { longest_name, read_name }
import ./masthead { Masthead }
import ./other_tests { OtherTests }
import ./practice_notice { PracticeNotice }
import ./save_refusal { SaveRefusal }

pub view Opening(number: JobNumber, is_practice: Bool) {
  var typed = ""
  var was_refused = false
  var unsaved_tries = 0
  live is_wrong = @was_refused and read_name(@typed) is none

  fn begin() {
    if read_name(@typed) is some(name) {
      if not progress.begin_test(number, name) { @unsaved_tries += 1 }
    } else {
      @was_refused = true
    }
  }

  <Masthead current={:sign_off}/>
  <main class="flow narrow" tabindex="-1" autofocus>
    <h1>"Sign-off test {number}"</h1>
    if is_practice { <PracticeNotice is_begun={false}/> }
    <Rules number={number}/>
    <form on.submit={begin()}>
      <label>
        "Your name"
        <input autocomplete="name" aria-invalid={@is_wrong} value={edit @typed}/>
      </label>
      if @is_wrong {
        <p class="danger" role="alert">"Give a name of 1 to {longest_name} characters."</p>
      }
      <footer><button class="primary">"Begin"</button></footer>
      <SaveRefusal tries={@unsaved_tries}/>
    </form>
    <OtherTests number={number}/>
  </main>
}

view Rules(number: JobNumber) {
  <ul class="rules">
    <li>
      <strong>"There are {roof_count} roofs, with no hints. "</strong>
      "Each has three stars: for being within 3 dB of the expected signal, for being within 1 dB, "
      "and for passing with at most 2 m more mast than the job was planned with."
    </li>
    <li>
      <strong>"Locking off is final. "</strong>
      "A job card then asks how things stood when you arrived: each dish on the main beam or a side "
      "lobe, and the path clear or blocked. You see no results until the last card is in."
    </li>
    <li>
      <strong>
        "Ready needs at least {stars_needed} of the {star_total} stars, and at least {cards_needed} wholly right cards."
      </strong>
    </li>
    <li>
      <strong>"You can leave and come back. "</strong>
      "This browser keeps your place. Its other tests are listed on your sheet, finished or not."
    </li>
    <li>
      <strong>"A debrief or a hint makes it practice. "</strong>
      "The roofs are job {number} of every lesson but the first. If this browser shows a debrief "
      "or a hint for one before your last card is in, the outcome is Practice."
    </li>
  </ul>
}
