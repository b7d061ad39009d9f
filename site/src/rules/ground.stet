// The ground between the two sites, and how much signal it takes.
//
// A radio beam needs room around its line of sight: 60% of the first Fresnel zone. Whatever reaches
// furthest into that room sets the loss. Heights are in centimetres, and losses are in tenths of a
// decibel.
import ./controls { Mast }

// The profile is surveyed at the ends of this many equal spans.
pub const spans = 80

// An edge that just touches the line of sight takes 6 dB.
pub const grazing_loss = 60

// The link runs at 5.8 GHz. This is in tenths of a millimetre.
const wavelength = 517

pub type Station = Int where 0 <= it <= spans

// Nothing on Earth is 10 km high. Saying so shows the prover that no sum of heights overflows.
pub type Height = Int where -1_000_000 <= it <= 1_000_000
pub type Room = Int where 1 <= it <= 1_000_000

// One surveyed point. `room` is the clear air that the beam needs there, below its line of sight.
pub data Post { station: Station, soil: Height, trees: Height = 0, room: Room }

pub data Terrain { metres: Int, near_roof: Height, far_roof: Height, posts: List<Post> }

pub fn Post.top(self) -> Int { @soil + @trees }

pub fn Terrain.without_trees(self) -> Terrain {
  claim result == Terrain { ..self, posts: result.posts } and result.posts.size == @posts.size
  claim every i, post in @posts { result.posts[i] == Post { ..post, trees: 0 } }

  Terrain { ..self, posts: @posts.map(post => Post { ..post, trees: 0 }) }
}

pub fn room_needed(metres: Int, station: Station) -> Room {
  fresnel_radius = (wavelength * metres * station * (spans - station)).isqrt() / spans
  max(fresnel_radius * 6 / 10, 1)
}

// Returns the height of the line between two dishes, given the height of each.
pub fn sight_line(near: Int, far: Int, station: Station) -> Int {
  (near * (spans - station) + far * station).floor_div(spans)
}

pub fn Terrain.beam_height(self, near: Mast, far: Mast, station: Station) -> Int {
  // Every promise about the ground leans on this being the straight line from one dish to the
  // other.
  spec near_dish = @near_roof + near * 100
  spec far_dish = @far_roof + far * 100
  claim 0 <= (far_dish - near_dish) * station - (result - near_dish) * spans < spans

  sight_line(@near_roof + near * 100, @far_roof + far * 100, station)
}

// This is a straight-line fit to the loss over a knife edge. The tests compare the two.
pub fn Post.loss(self, beam_height: Int) -> Int {
  claim result >= 0
  claim (result == 0) == (@soil + @trees + @room <= beam_height)
  claim if @soil + @trees >= beam_height { result >= grazing_loss }

  // It's 6 dB for each `room` of intrusion, rounded up, so no ceiling makes a deep ridge cheap.
  claim if result > 0 {
    (result - 1) * @room < (@soil + @trees + @room - beam_height) * 60 <= result * @room
  }

  intrusion = max(@top() + @room - beam_height, 0)
  (intrusion * grazing_loss).ceil_div(@room)
}

pub fn Terrain.loss_at(self, post: Post, near: Mast, far: Mast) -> Int {
  post.loss(@beam_height(near, far, post.station))
}

pub fn Terrain.loss(self, near: Mast, far: Mast) -> Int {
  claim result >= 0
  claim every post in @posts { result >= @loss_at(post, near, far) }
  claim result == 0 or any post in @posts { result == @loss_at(post, near, far) }

  @posts.map(post => @loss_at(post, near, far)).max() else 0
}

pub proof fn raising_a_mast_never_hurts(
  terrain: Terrain,
  near: Mast,
  far: Mast,
  higher_near: Mast,
  higher_far: Mast,
) {
  require near <= higher_near and far <= higher_far
  claim terrain.loss(higher_near, higher_far) <= terrain.loss(near, far)
}
