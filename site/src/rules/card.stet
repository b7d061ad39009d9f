// The job card, on which a trainee in a test says how things stood on arrival.
import json { Json }
import ./controls { End }
import ./job { Job }

pub table Pointing | words: Str {
  main_beam        | "main beam"
  side_lobe        | "side lobe"
}

pub table Path | words: Str {
  clear        | "clear"
  blocked      | "blocked"
}

pub data Card { near: Pointing, far: Pointing, path: Path }

pub Pointing is Json
pub Path is Json
pub Card is Json

pub fn right_card(job: Job) -> Card {
  // The debrief goes by the same lobes.
  claim (result.near == :main_beam) == (job.link.offset(job.start, :near).lobe() == :main)
  claim (result.far == :main_beam) == (job.link.offset(job.start, :far).lobe() == :main)

  // The path was blocked if masts that clear the ground would have given any more signal.
  claim (result.path == :blocked)
    == (job.link.signal(job.start) < job.link.signal(job.link.with_known_masts(job.start)))

  Card {
    near: pointing_on_arrival(job, :near),
    far: pointing_on_arrival(job, :far),
    path: if job.link.losses(job.start).ground > 0 { :blocked } else { :clear },
  }
}

fn pointing_on_arrival(job: Job, end: End) -> Pointing {
  if job.link.offset(job.start, end).lobe() == :main { :main_beam } else { :side_lobe }
}
