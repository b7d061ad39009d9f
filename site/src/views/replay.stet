// The true signal at each step of the search, with a slider that goes back over it.
import icons { Icon }
import ../rules/controls { Setup }
import ../rules/link { Link }

const chart_width = 300.0
const chart_height = 60.0

// `step` is the place in the trail that the rest of the debrief shows.
pub view Replay(link: Link, trail: List<Setup>, edit step: Int) {
  var is_playing = false
  live shortfalls = trail.map(setup => link.losses(setup).total())
  live last = trail.size - 1

  task play {
    run while @is_playing

    if @step == @last { @step = 0 }
    while @step < @last {
      await sleep(80ms)
      @step += 1
    }

    @is_playing = false
  }

  <div class="replay">
    <Timeline shortfalls={@shortfalls} step={@step}/>
    <div class="transport">
      <button
        aria-label={if @is_playing { "Pause" } else { "Replay the search" }}
        disabled={@last == 0}
        on.click={@is_playing = not @is_playing}
      >
        <Icon name={if @is_playing { icons.pause } else { icons.play }}/>
      </button>
      <input
        type="range"
        aria-label="Step of the search"
        min="0"
        max={@last}
        disabled={@last == 0}
        value={@step}
        on.input={
          @is_playing = false
          @step = value
        }
      />
      <span class="position">"Step {@step} of {@last}"</span>
    </div>
  </div>
}

fn chart_points(shortfalls: [Int]) -> List<(F64, F64)> {
  depth = F64(max(shortfalls.max() else 0, 150))
  last = F64(max(shortfalls.size - 1, 1))
  List.filled_by(shortfalls.size, i => {
    x = 6.0 + F64(i) / last * (chart_width - 12.0)
    y = 16.0 + F64(shortfalls[i]) / depth * (chart_height - 22.0)
    (x.round_to(1), y.round_to(1))
  })
}

view Timeline(shortfalls: List<Int>, step: Int) {
  live points = chart_points(shortfalls)
  live line = @points.map(((x, y)) => "{x},{y}").join(" ")

  <svg
    viewBox="0 0 {chart_width} {chart_height}"
    role="img"
    aria-label="The true signal at each step"
  >
    <line class="target" x2={chart_width} y1="16" y2="16"/>
    <text x="5" y="12">"expected"</text>
    <polyline class="trace" points={@line}/>
    <circle class="cursor" cx={@points[step].0} cy={@points[step].1} r="4"/>
  </svg>
}
