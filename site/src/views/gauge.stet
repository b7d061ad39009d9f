// The signal meter: a needle, its figures, and a chart of the latest readings.
import icons { Icon }
import ../beeper
import ../rules/link { Link }
import ../rules/meter { Meter, memory }
import ../rules/units

const weakest = -1100
const strongest = -300
const dial_radius = 150.0

// The needle swings this many degrees to each side of upright.
const swing = 52.0

const chart_width = 300.0
const chart_height = 100.0

pub view Gauge(meter: Meter, link: Link) {
  task sound_beeper {
    run while beeper.is_on
    restart on meter.readings

    beeper.beep(link.expected - meter.latest())
  }

  <Dial reading={meter.latest()} peak={meter.peak} link={link}/>
  <div class="readout">
    <p class="reading">{units.dbm(meter.latest())}</p>
    match meter.settled()?.is_steady {
      none => <p class="lamp">"Settling"</p>
      some(true) => <p class="lamp steady">"Steady"</p>
      some(false) => <p class="lamp jittery">"Jittery"</p>
    }
    <button
      aria-label="Beeper"
      title="Beeper"
      aria-pressed={beeper.is_on}
      on.click={beeper.toggle()}
    >
      <Icon name={if beeper.is_on { icons.volume_2 } else { icons.volume_x }}/>
    </button>
  </div>
  <Chart readings={meter.readings} expected={link.expected}/>
  <dl class="figures">
    <div>
      <dt>"Average"</dt><dd>{meter.settled().map(it => units.tenths(it.average)) else "…"}</dd>
    </div>
    <div><dt>"Peak"</dt><dd>{units.tenths(meter.peak)}</dd></div>
    <div class="goal"><dt>"Expected"</dt><dd>{units.tenths(link.expected)}</dd></div>
  </dl>
}

fn angle_of(signal: Int) -> F64 {
  share = F64(signal.clamp(weakest, strongest) - weakest) / F64(strongest - weakest)
  ((2.0 * share - 1.0) * swing).round_to(1)
}

fn arc(from: Int, to: Int) -> Text {
  "M{on_rim(from)}A{dial_radius} {dial_radius} 0 0 1 {on_rim(to)}"
}

fn on_rim(signal: Int) -> Text {
  angle = angle_of(signal).to_radians()
  "{dial_radius * angle.sin()} {-dial_radius * angle.cos()}"
}

// The needle's pivot is at the origin, below the part that shows.
view Dial(reading: Int, peak: Int, link: Link) {
  <svg class="dial" viewBox="-150 -180 300 98" aria-hidden="true">
    <path class="rim" d={arc(weakest, strongest)}/>
    <path class="pass-band" d={arc(link.pass_mark(), link.expected)}/>
    for level in weakest..=strongest by 100 {
      <g transform="rotate({angle_of(level)})">
        <line class="tick" y1={-dial_radius - 5.0} y2={-dial_radius + 5.0}/>
        <text y={-dial_radius - 11.0}>"−{-level / 10}"</text>
      </g>
    }
    <path class="peak" d="M0-142l-4 8h8Z" transform="rotate({angle_of(peak)})"/>
    <path class="needle" d="M-3 0L-0.6-156H0.6L3 0Z" style.rotate="{angle_of(reading)}deg"/>
  </svg>
}

// The chart's scale grows 15 dB at a time to fit the weakest reading, so fine peaking still shows.
fn chart_depth(readings: [Int], expected: Int) -> Int {
  150 * max((expected - (readings.min() else expected)).ceil_div(150), 1)
}

fn chart_y(shortfall: Int, depth: Int) -> F64 {
  (16.0 + F64(shortfall) / F64(depth) * (chart_height - 32.0)).round_to(1)
}

fn chart_points(readings: [Int], expected: Int) -> Text {
  depth = chart_depth(readings, expected)
  var points = List<Text>()
  for i, reading in readings {
    x = chart_width - F64(readings.size - 1 - i) * chart_width / F64(memory)
    points.push("{x},{chart_y(expected - reading, depth)}")
  }

  points.join(" ")
}

view Chart(readings: [Int], expected: Int) {
  depth = chart_depth(readings, expected)
  (target, floor) = (chart_y(0, depth), chart_y(depth, depth))

  <svg
    class="chart"
    viewBox="0 0 {chart_width} {chart_height}"
    role="img"
    aria-label="The latest readings"
  >
    <line class="target" x2={chart_width} y1={target} y2={target}/>
    <line class="floor" x2={chart_width} y1={floor} y2={floor}/>
    <text x="5" y="12">"expected"</text>
    <text x="5" y={chart_height - 4.0}>"{depth / 10} dB short"</text>
    <polyline class="trace" points={chart_points(readings, expected)}/>
  </svg>
}
