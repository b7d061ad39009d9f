// The heading of a screen, with its buttons.

pub view Banner(title: Str, note: Str, text: Str, children: view()) {
  <header class="banner">
    <div>
      <div class="title"><h1>{title}</h1><span class="note">{note}</span></div>
      <p class="story">{text}</p>
    </div>
    // The second half of a double click lands on the next screen's buttons, and mustn't leave it.
    <div
      class="actions"
      role="presentation"
      on.click={if event.click_count > 1 { event.prevent_default() }}
    >
      children()
    </div>
  </header>
}
