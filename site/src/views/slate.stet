// The map that a trainee drags on to swing a dish. It shows only what the meter has told them.
import ../rules/chalk { Chalk }
import ../rules/controls { Dish }
import ./bracket { Crosshair, Scales, aim_under, view_box, x_of, y_of }
import ./heat

// `on.aim` gets where the dish should swing to, or none if it should stop where it is.
pub view Slate(town: Str, dish: Dish, chalk: Chalk, on.aim: Dish?) {
  var held_by: Int? = none

  fn follow(event: PointerEvent) {
    if @held_by != event.id { return }
    (pan, tilt) = aim_under(event)
    on.aim(Dish { ..dish, pan, tilt })
  }

  <svg
    class="slate"
    viewBox={view_box}
    role="img"
    aria-label="Where the {town} dish points"
    on.pointerdown={
      if event.button == 0 { @held_by = event.id }
      follow(event)
    }
    on.pointermove={follow(event)}
    on.pointerup={if @held_by == event.id { @held_by = none }}
    on.pointercancel={
      @held_by = none
      on.aim(none)
    }
  >
    <Scales/>
    <Marks chalk={chalk}/>
    <Crosshair dish={dish}/>
  </svg>
}

view Marks(chalk: Chalk) {
  if chalk.best() is some(best) {
    for mark in chalk.all() key (mark.pan, mark.tilt) {
      brightness = mark.brightness(best)
      (red, green, blue) = heat.color(0.3 + 0.7 * brightness)
      <circle
        class="mark"
        cx={x_of(mark.pan)}
        cy={y_of(mark.tilt)}
        r={2.0 + 3.2 * brightness}
        fill="rgb({red} {green} {blue})"
      />
    }
    <circle class="best" cx={x_of(best.pan)} cy={y_of(best.tilt)} r="8"/>
  } else {
    <text class="prompt" y="-116">"Drag here to swing the dish"</text>
    <text class="prompt small" y="120">"Each step leaves a chalk mark. Brighter is stronger."</text>
  }
}
