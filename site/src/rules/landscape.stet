// Makes up the ground for a job. It only proposes, since `Link.new` cuts away whatever is too high.
// Heights are in centimetres above the foot of the near building.
import math { pi, tau }
import random { Rng }
import ./controls { Setup }
import ./ground { Post, Station, Terrain, room_needed, sight_line, spans }

pub const near_building_height = 1000
pub const far_building_height = 700

// A crew arrives with both masts at this many metres.
pub const starting_mast = 3

// A wooded ridge would clear the starting masts if it weren't for its trees.
pub type Obstacle = nothing | ridge | wooded_ridge

// `phase` shifts the small hills along the path, and `width` is the ridge's, in spans.
data Shape { valley_depth: F64, phase: F64, crest: Station, width: F64 }

pub fn propose(edit rng: Rng, known: Setup, obstacle: Obstacle) -> Terrain {
  far_foot = rng.between(-1200, 1200)
  bare = Terrain {
    metres: 100 * rng.between(30, 70),
    near_roof: near_building_height,
    far_roof: far_foot + far_building_height,
    posts: [],
  }

  shape = Shape {
    valley_depth: F64(rng.between(1200, 2200)),
    phase: rng.float() * tau,
    crest: rng.between(26, 54),
    width: F64(rng.between(8, 11)),
  }

  var posts = List<Post>()
  for station in 0..=spans {
    soil = sight_line(0, far_foot, station) - shape.depth_at(station)
    posts.push(Post { station, soil, room: room_needed(bare.metres, station) })
  }

  if obstacle != :nothing {
    // The obstacle is as high as the known setup allows, so those masts have nothing to spare.
    beam = bare.beam_height(known.near.mast, known.far.mast, shape.crest)
    low_beam = bare.beam_height(starting_mast, starting_mast, shape.crest)
    trees = if obstacle == :wooded_ridge { beam - low_beam + 100 } else { 0 }
    raise_ridge(edit posts, shape, beam - posts[shape.crest].room - trees, trees)
  }

  Terrain { ..bare, posts }
}

// The valley is level at both ends, where the buildings stand.
fn Shape.depth_at(self, station: Station) -> Int {
  along = F64(station) / F64(spans)
  hills = 0.2 * (along * 17.0 + @phase).sin() + 0.07 * (along * 43.0 + 2.0 * @phase).sin()
  (@valley_depth * (along * pi).sin().abs().pow(1.5) * (1.0 + hills)).round().to_int_clamped()
}

fn raise_ridge(edit posts: List<Post>, shape: Shape, summit: Int, trees: Int) {
  for edit post in posts {
    away = (post.station - shape.crest).abs()
    share = (-(F64(away) / shape.width).powi(2)).exp()
    post.soil += (F64(summit - post.soil) * share).round().to_int_clamped()
    if away <= 3 { post.trees = trees * (10 - away) / 10 }
  }
}
