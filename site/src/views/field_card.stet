// The method, as an installer would carry it in a pocket.
import icons { Icon }
import widgets/dialog
import widgets/shortcuts
import ../rules/beam { Offset }
import ../rules/link { allowance }
import ./keys

pub view FieldCardButton() {
  var is_open = false

  <button on.click={@is_open = true}>
    <Icon name={icons.book_open}/>"How to aim"
  </button>
  if @is_open { <FieldCard on.close={@is_open = false}/> }
}

view FieldCard(on.close) {
  <dialog.Dialog class="field-card" aria-label="Field card" on.close={on.close()}>
    <header>
      <h2>"Field card"</h2>
      <button type="button" on.click={on.close()}>"Close"</button>
    </header>
    <Sweep/>
    <p>
      <strong>"A peak isn't proof. "</strong>
      "A side lobe can be as steady as the main beam, and it too falls away whichever way you turn. "
      "Only the number gives it away."
    </p>
    <ol>
      <Rule title="Know the number.">"Within 3 dB of the expected signal is a pass."</Rule>
      <Rule title="Sweep past the first peak.">
        "Go from stop to stop and return to the best. Do the same with tilt, and repeat."
      </Rule>
      <Rule title="Two equal peaks?">
        "You've cut across a ring. Stop between them, then try the other control."
      </Rule>
      <Rule title="Peak both ends,">"one at a time. Neither dish can make up for the other."</Rule>
      <Rule title="Still short? Raise a mast.">
        "If the signal climbs, the ground is in the way. "
        "The mast that's nearer the ridge does more good. Stop when the signal stops climbing."
      </Rule>
    </ol>
    <details>
      <summary>"Keys"</summary>
      <shortcuts.Sheet commands={keys.commands}/>
    </details>
  </dialog.Dialog>
}

view Rule(title: Str, children: view()) {
  <li><strong>"{title} "</strong>children()</li>
}

fn sweep_y(loss: Int) -> F64 { 26.0 + F64(loss) * 0.4 }

// This is the trainer's own pattern, along a sweep straight through its middle.
fn sweep_points() -> Text {
  var points = List<Text>()
  for across in -125..=125 {
    points.push("{across * 2},{sweep_y(Offset { across, up: 0 }.loss())}")
  }

  points.join(" ")
}

view Sweep() {
  <svg
    class="diagram"
    viewBox="-250 0 500 170"
    role="img"
    aria-label="A sweep has one tall peak, with weaker ones on each side"
  >
    <rect
      class="pass"
      x="-250"
      y={sweep_y(0)}
      width="500"
      height={sweep_y(allowance) - sweep_y(0)}
    />
    <polyline class="sweep" points={sweep_points()}/>
    <text y="17">"Main beam"</text>
    <text x="-116" y="60">"Side lobe, 5° away"</text>
    <text x="120" y="60">"About 11 dB weaker"</text>
    <text class="pass-label" x="-222" y="21">"Passes"</text>
  </svg>
}
