// A link between two roofs, and the signal that it gives for any setup of the two dishes.
//
// Signals are in tenths of a dBm, and losses are in tenths of a decibel.
import ./beam { Offset }
import ./controls { Dish, End, Setup, tenths_per_step }
import ./ground { Post, Terrain }

// A link passes if its signal is within 3 dB of what's expected.
pub const allowance = 30

pub type Expected = Int where -2000 <= it <= 0

// `known` is the setup that the link was built around. Its dishes point straight at each other.
pub type Link {
  pub readonly terrain: Terrain,
  pub readonly known: Setup,
  pub readonly expected: Expected,
}
  claim every post in @terrain.posts { has_room(post, @terrain, @known) }

spec fn has_room(post: Post, terrain: Terrain, setup: Setup) -> Bool {
  post.soil + post.trees + post.room
    <= terrain.beam_height(setup.near.mast, setup.far.mast, post.station)
}

// Builds a link around a setup, by cutting away any ground that would crowd that setup's beam. So
// the code that makes up landscapes can't make a job impossible, whatever it proposes.
pub fn Link.new(proposed: Terrain, known: Setup, expected: Expected) -> Link {
  claim result.known == known and result.expected == expected

  // It keeps the ground that it's given: the path, the roofs, and every post with its trees.
  claim result.terrain == Terrain { ..proposed, posts: result.terrain.posts }
  claim result.terrain.posts.size == proposed.posts.size
  claim every i, given in proposed.posts {
    result.terrain.posts[i] == Post { ..given, soil: result.terrain.posts[i].soil }
  }

  // Only soil that crowds the beam is cut, and by no more than it has to be.
  claim every i, given in proposed.posts {
    kept = result.terrain.posts[i]
    if has_room(given, proposed, known) {
      kept.soil == given.soil
    } else {
      kept.soil + kept.trees + kept.room
        == proposed.beam_height(known.near.mast, known.far.mast, kept.station)
    }
  }

  posts = proposed.posts.map(post => {
    ceiling = proposed.beam_height(known.near.mast, known.far.mast, post.station) - post.room
    Post { ..post, soil: min(post.soil, ceiling - post.trees) }
  })

  Link { terrain: Terrain { ..proposed, posts }, known, expected }
}

// Where the signal goes: to the aim of each dish, and to the ground.
pub data Losses { near: Int, far: Int, ground: Int }

pub fn Losses.aim(self) -> Int { @near + @far }
pub fn Losses.total(self) -> Int { @near + @far + @ground }

pub fn Link.offset(self, setup: Setup, end: End) -> Offset {
  (dish, true_aim) = (setup.dish(end), @known.dish(end))
  Offset {
    across: (dish.pan - true_aim.pan) * tenths_per_step,
    up: (dish.tilt - true_aim.tilt) * tenths_per_step,
  }
}

pub fn Link.losses(self, setup: Setup) -> Losses {
  Losses {
    near: @offset(setup, :near).loss(),
    far: @offset(setup, :far).loss(),
    ground: @terrain.loss(setup.near.mast, setup.far.mast),
  }
}

pub fn Link.signal(self, setup: Setup) -> Int {
  claim result <= @expected

  @expected - @losses(setup).total()
}

pub fn Link.pass_mark(self) -> Int {
  claim result == @expected - 30  // This is written out, so that a slip in `allowance` shows.

  @expected - allowance
}

// This goes by the true signal alone. It knows nothing of lobes, or of what the meter showed.
pub fn Link.passes(self, setup: Setup) -> Bool {
  claim result == (@expected - @signal(setup) <= 30)

  @signal(setup) >= @pass_mark()
}

spec fn is_aimed_alike(a: Dish, b: Dish) -> Bool { a.pan == b.pan and a.tilt == b.tilt }

// Returns the setup with both dishes aimed perfectly, and its masts as they were.
pub fn Link.with_true_aim(self, setup: Setup) -> Setup {
  claim every end: End { is_aimed_alike(result.dish(end), @known.dish(end)) }
  claim every end: End { result.dish(end).mast == setup.dish(end).mast }

  Setup {
    near: Dish { ..@known.near, mast: setup.near.mast },
    far: Dish { ..@known.far, mast: setup.far.mast },
  }
}

// Returns the setup with masts that clear the ground, and its aim as it was.
pub fn Link.with_known_masts(self, setup: Setup) -> Setup {
  claim every end: End { is_aimed_alike(result.dish(end), setup.dish(end)) }
  claim every end: End { result.dish(end).mast == @known.dish(end).mast }

  Setup {
    near: Dish { ..setup.near, mast: @known.near.mast },
    far: Dish { ..setup.far, mast: @known.far.mast },
  }
}
