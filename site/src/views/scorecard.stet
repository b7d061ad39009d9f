// The figures of the debrief: the true signal, where the rest of it went, and the stars.
import icons { Icon }
import ../rules/controls { Setup }
import ../rules/job { Job }
import ../rules/units { db, dbm }
import ../rules/verdict

// The bars share a scale, which is at least 15 dB long so that a small loss looks small.
const shortest_scale = 150

pub view Budget(job: Job, setup: Setup) {
  losses = job.link.losses(setup)
  scale = max(max(losses.near, losses.far), max(losses.ground, shortest_scale))

  <p class="outcome" class.passing={job.link.passes(setup)}>
    <strong>{dbm(job.link.signal(setup))}</strong>
    <span>
      if losses.total() == 0 { "as expected" } else { "{db(losses.total())} short" }
    </span>
  </p>
  <ul class="losses" aria-label="Where the signal went">
    <Loss cause="{job.route.near} aim" loss={losses.near} scale={scale} color="var(--near)"/>
    <Loss cause="{job.route.far} aim" loss={losses.far} scale={scale} color="var(--far)"/>
    <Loss cause="Ground" loss={losses.ground} scale={scale} color="var(--ground)"/>
  </ul>
}

view Loss(cause: Str, loss: Int, scale: Int, color: Literal) {
  <li>
    <span class="cause">{cause}</span>
    <span class="track">
      <span class="bar" style.width="{loss * 100 / scale}%" style.background-color={color}></span>
    </span>
    <span class="amount">{db(loss)}</span>
  </li>
}

pub view Awards(job: Job, setup: Setup) {
  stars = verdict.stars(job.link, setup)

  <ul class="awards" aria-label="Stars">
    <Award is_earned={stars.passed}>"Pass: within 3 dB of expected"</Award>
    <Award is_earned={stars.peaked}>"Peak: within 1 dB of expected"</Award>
    <Award is_earned={stars.saved_mast}>
      "Pass on {verdict.mast_budget(job.link)} m of mast or less (used {setup.total_mast()})"
    </Award>
  </ul>
}

view Award(is_earned: Bool, children: view()) {
  <li class.earned={is_earned}>
    <Icon name={icons.star}/>
    <span class="sr-only">
      if is_earned { "Earned: " } else { "Not earned: " }
    </span>
    <span class="award">children()</span>
  </li>
}
