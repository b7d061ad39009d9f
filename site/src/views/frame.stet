// Fits a terrain profile into a picture. Heights are stretched far more than distances are.
import ../rules/controls { tallest_mast }
import ../rules/ground { Terrain, spans }

pub const height = 270.0

const sky_margin = 46.0
const earth_margin = 36.0
const side_margin = 96.0

// `lowest` and `highest` are the heights that have to fit, in centimetres.
pub data Frame { width: F64, lowest: Int, highest: Int }

pub fn Frame.new(terrain: Terrain, width: F64) -> Frame {
  lowest = terrain.posts.map(post => post.soil).min() else 0
  Frame { width, lowest, highest: max(terrain.near_roof, terrain.far_roof) + tallest_mast * 100 }
}

pub fn Frame.x(self, station: Int) -> F64 { @x_along(F64(station) / F64(spans)) }

pub fn Frame.x_along(self, share: F64) -> F64 {
  (side_margin + share * (@width - 2.0 * side_margin)).round_to(1)
}

pub fn Frame.y(self, centimetres: Int) -> F64 {
  share = F64(@highest - centimetres) / F64(@highest - @lowest)
  (sky_margin + share * (height - sky_margin - earth_margin)).round_to(1)
}

pub fn Frame.point(self, station: Int, centimetres: Int) -> Text {
  "{@x(station)},{@y(centimetres)}"
}
