// Both roofs are at 10 m, and the beam needs 4 m of room over one ridge.
fn ridge(station: Station, soil: Int, trees: Int = 0) -> Terrain {
  posts: List<Post> = [
    Post { station: 10, soil: 0, room: 300 },
    Post { station, soil, trees, room: 400 },
  ]
  Terrain { metres: 4000, near_roof: 1000, far_roof: 1000, posts }
}

test "a ridge costs nothing while the beam has room, and 6 dB where it touches the line" {
  expect ridge(40, 1200).loss(6, 6) == 0
  expect ridge(40, 1200).loss(4, 4) == 30
  expect ridge(40, 1200).loss(2, 2) == 60
}

test "trees block the beam as soil does" { expect ridge(40, 700, trees: 500).loss(2, 2) == 60 }

test "the mast that's nearer the ridge does more good" {
  expect ridge(20, 1200).loss(6, 2) == 15
  expect ridge(20, 1200).loss(2, 6) == 45
}

test "the beam needs the most room at the middle of the path" {
  // The usual formula gives 8.66 * sqrt(5 km / 5.8 GHz) = 8.04 m, of which 60% is 4.82 m.
  expect room_needed(5000, 40) is 481..=482
  expect room_needed(5000, 20) == 417 and room_needed(5000, 60) == 417
}

test "the loss is within 1.5 dB of the knife edge in ITU-R P.526" {
  // The zone's radius is 10 m, and the edge goes from 6 m below the line to 12 m above it.
  above = each(-6..=12)
  v = F64(above) / 10.0 * 2.0.sqrt() - 0.1
  reference = 6.9 + 20.0 * ((v * v + 1.0).sqrt() + v).log10()
  loss = Post { station: 40, soil: above * 100, room: 600 }.loss(0)
  expect (F64(loss) / 10.0 - reference).abs() < 1.5
}
