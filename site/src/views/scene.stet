// The terrain profile, with both roofs, their dishes and the beam between them.
import ../rules/controls { End, Setup }
import ../rules/ground { Terrain, spans }
import ../rules/job { Job }
import ../rules/units
import ./frame { Frame, height }
import ./scenery { Antenna, Building, Sky, Tree }

// A narrow window gets a narrower picture, so that the dishes stay large enough to see.
var width = picture_width()

task follow_window {
  loop {
    await Window.wait_for(["resize"])
    @width = picture_width()
  }
}

fn picture_width() -> F64 { F64(Window.size().0).clamp(600.0, 1300.0) }

// The survey that the trainee is given leaves out the trees, and what the ground costs.
pub view Scene(job: Job, setup: Setup, is_revealed: Bool) {
  live frame = Frame(job.link.terrain, @width)
  terrain = job.link.terrain

  <figure class="scene">
    <figcaption>
      <span>"{job.route.near} relay"</span>
      <span class="path">"{units.kilometres(terrain.metres)} at 5.8 GHz"</span>
      <span>"{job.route.far} {job.route.customer}"</span>
    </figcaption>
    <svg
      viewBox="0 0 {@width} {height}"
      role="img"
      aria-label={describe(terrain, setup, is_revealed)}
    >
      <Sky width={@width} height={height}/>
      <Altitudes frame={@frame} base={job.route.altitude}/>
      for post in terrain.posts if is_revealed and post.trees > 0 key post.station {
        foot = @frame.y(post.soil)
        <Tree x={@frame.x(post.station)} y={foot} height={foot - @frame.y(post.top())}/>
      }
      <Earth frame={@frame} terrain={terrain}/>
      <Beam frame={@frame} terrain={terrain} setup={setup}/>
      for end in End.all {
        <Site frame={@frame} terrain={terrain} setup={setup} end={end}/>
      }
      if is_revealed {
        <Pinch frame={@frame} terrain={terrain} setup={setup}/>
      }
    </svg>
  </figure>
}

fn describe(terrain: Terrain, setup: Setup, is_revealed: Bool) -> Text {
  shown = if is_revealed { terrain } else { terrain.without_trees() }
  is_clear = shown.loss(setup.near.mast, setup.far.mast) == 0
  "Terrain profile, on which the beam is {if is_clear { "clear" } else { "obstructed" }}"
}

view Altitudes(frame: Frame, base: Int) {
  for tens in frame.lowest.ceil_div(1000)..=frame.highest / 1000 {
    y = frame.y(tens * 1000)
    <line class="level" x1="0" x2={frame.width} y1={y} y2={y}/>
    if tens > 0 {
      <text class="altitude" x="4" y={y - 3.0}>"{base + tens * 10} m"</text>
    }
  }
}

view Earth(frame: Frame, terrain: Terrain) {
  surface = terrain.posts.map(post => frame.point(post.station, post.soil)).join(" ")
  (left, right) = (frame.y(terrain.posts[0].soil), frame.y(terrain.posts[spans].soil))
  (beyond, below) = (frame.width + 9.0, height + 9.0)

  <defs>
    <linearGradient id="earth" x1="0" y1="0" x2="0" y2="1">
      <stop offset="0" stop-color="#bf6136"/>
      <stop offset="1" stop-color="#6f2f1c"/>
    </linearGradient>
  </defs>
  <polygon
    class="earth"
    fill="url(#earth)"
    points="-9,{below} -9,{left} {surface} {beyond},{right} {beyond},{below}"
  />
  for km in 0..=terrain.metres / 1000 {
    x = frame.x_along(F64(km * 1000) / F64(terrain.metres))
    <line class="tick" x1={x} x2={x} y1={height - 5.0} y2={height}/>
    <text class="distance" x={x} y={height - 10.0}>"{km} km"</text>
  }
}

// The far site is the near one's mirror image.
view Site(frame: Frame, terrain: Terrain, setup: Setup, end: End) {
  is_near = end == :near
  (station, roof) = if is_near { (0, terrain.near_roof) } else { (spans, terrain.far_roof) }
  dish = setup.dish(end)

  <g
    class="site-{end.name}"
    transform="translate({frame.x(station)} 0) scale({if is_near { 1 } else { -1 }} 1)"
  >
    <Building
      roof={frame.y(roof)}
      foot={frame.y(terrain.posts[station].soil)}
      floors={if is_near { 3 } else { 2 }}
      color={if is_near { "#3aa6a0" } else { "#a98be0" }}
    />
    <Antenna
      roof={frame.y(roof)}
      top={frame.y(roof + dish.mast * 100)}
      pan={dish.pan}
      tilt={dish.tilt}
    />
  </g>
}

// The line of sight, inside the room that the beam needs.
view Beam(frame: Frame, terrain: Terrain, setup: Setup) {
  line =
    terrain.posts.map(post => terrain.beam_height(setup.near.mast, setup.far.mast, post.station))
  upper = terrain.posts.map(post => frame.point(post.station, line[post.station] + post.room))
  lower = terrain.posts.map(post => frame.point(post.station, line[post.station] - post.room))

  <polygon class="room" points={(upper + lower.reversed()).join(" ")}/>
  <line
    class="sight"
    x1={frame.x(0)}
    y1={frame.y(line[0])}
    x2={frame.x(spans)}
    y2={frame.y(line[spans])}
  />
}

// Points at the ground that costs the most signal, if any does.
view Pinch(frame: Frame, terrain: Terrain, setup: Setup) {
  (near, far) = (setup.near.mast, setup.far.mast)
  worst = terrain.posts.max_by(post => terrain.loss_at(post, near, far)) else return
  loss = terrain.loss(near, far)

  if loss > 0 {
    <g class="pinch" transform="translate({frame.point(worst.station, worst.top())})">
      <path d="M0-3l-6-8h-54q-5 0-5-5v-13q0-5 5-5h120q5 0 5 5v13q0 5-5 5h-54Z"/>
      <text y="-18">"{units.db(loss)} lost here"</text>
    </g>
  }
}
