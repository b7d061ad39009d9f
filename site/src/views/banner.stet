// The heading of a screen, with its buttons.

pub view Banner(title: Str, note: Str, text: Str, children: view()) {
  <header class="banner">
    <div>
      <div class="title"><h1>{title}</h1><span class="note">{note}</span></div>
      <p class="story">{text}</p>
    </div>
    <div class="actions">children()</div>
  </header>
}
