// The line that answers "Hint". It floats below the banner's buttons, since a line that took up
// room would move the maps under a trainee's finger when it went.
import widgets/floating

pub view HintLine(line: Text?) {
  // A screen reader announces what appears in a status that was already there.
  <div class="hint-status" role="status">
    if line is some(words) {
      <floating.Panel id="hint" anchor={:element(".banner .actions")} popup_class="hint">
        {words}
      </floating.Panel>
    }
  </div>
}
