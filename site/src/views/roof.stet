// The controls on one roof, below its map.
import icons { Icon }
import ../rules/controls { Dish, End, Move }
import ../rules/units

pub table move_name(move: Move) -> Str {
  :left  => "Sweep left"
  :right => "Sweep right"
  :up    => "Tilt up"
  :down  => "Tilt down"
  :raise => "Raise the mast"
  :lower => "Lower the mast"
}

pub view Roof(end: End, town: Str, dish: Dish, has_keys: Bool, children: view(), on.move: Move) {
  <section class="panel {end.name}" aria-label="{town} roof">
    <header>
      <h2>"{town} dish"</h2>
      <div class="key-hints">
        <span class="key-hint active" class.unseen={not has_keys}>"Arrow keys work here"</span>
        <span class="key-hint" class.unseen={has_keys}>
          "Press {Int(end) + 1} to use the arrow keys"
        </span>
      </div>
    </header>
    children()
    <div class="controls">
      <Control label="Sweep" setting={units.degrees(dish.pan)}>
        <Step town={town} dish={dish} move={:left} on.move={on.move(value)}/>
        <Step town={town} dish={dish} move={:right} on.move={on.move(value)}/>
      </Control>
      <Control label="Tilt" setting={units.degrees(dish.tilt)}>
        <Step town={town} dish={dish} move={:down} on.move={on.move(value)}/>
        <Step town={town} dish={dish} move={:up} on.move={on.move(value)}/>
      </Control>
      <Control label="Mast" setting="{dish.mast} m">
        <Step town={town} dish={dish} move={:lower} on.move={on.move(value)}/>
        <Step town={town} dish={dish} move={:raise} on.move={on.move(value)}/>
      </Control>
    </div>
  </section>
}

view Control(label: Str, setting: Str, children: view()) {
  <div class="control">
    <p><small>{label}</small><span class="setting">{setting}</span></p>
    children()
  </div>
}

view Step(town: Str, dish: Dish, move: Move, on.move: Move) {
  icon = match move {
    :left => icons.chevron_left
    :right => icons.chevron_right
    :up => icons.chevron_up
    :down => icons.chevron_down
    :raise => icons.plus
    :lower => icons.minus
  }

  <button
    aria-label="{move_name(move)} at {town}"
    disabled={dish.after(move) == dish}
    on.click={on.move(move)}
  >
    <Icon name={icon}/>
  </button>
}
