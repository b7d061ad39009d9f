// Goes below a button that didn't take a test on, since its press couldn't be saved.

// The message appears afresh at each try, for the eye and for a screen reader.
pub view SaveRefusal(tries: Int) {
  if tries > 0 {
    <p
      id="refusal"
      class="refusal alert danger"
      role="alert"
      key={tries}
      on.mount={Window.scroll_into_view("refusal")}
    >
      "This browser can't save, so the test can't go on."
    </p>
  }
}
