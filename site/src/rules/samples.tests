// A link that's simple enough to work out by hand, which several files' tests share.
import ./controls { Dish, Mast, Pan, Setup }
import ./ground { Post, Terrain }
import ./link { Link }

// It should give -50 dBm. Its ridge costs 1.5 dB for each metre that both masts are below 6 m.
pub fn sample_link(ridge: Int = 1200) -> Link {
  posts: List<Post> = [Post { station: 40, soil: ridge, room: 400 }]
  Link(Terrain { metres: 4000, near_roof: 1000, far_roof: 1000, posts }, off_by(0, 0), -500)
}

// Returns a setup whose dishes are swept this many steps to the right of their true aim.
pub fn off_by(near: Pan, far: Pan, masts: Mast = 6) -> Setup {
  Setup {
    near: Dish { pan: 4 + near, tilt: -2, mast: masts },
    far: Dish { pan: -7 + far, tilt: 3, mast: masts },
  }
}
