// The test pads of a board, and how far apart they are.

part of probe_catalog

// A length in millimeters. Four places hold any whole number of mils exactly.
pub type Mm = Decimal(4)

// Within 100 m, the square of any distance fits in an Int, so no comparison has to round.
pub type Coordinate = Mm where -100_000 <= it <= 100_000
pub type Diameter = Mm where 0 < it <= 100_000

pub type Finish =
  | hasl
  | lead_free_hasl
  | osp
  | bare_copper
  | immersion_tin
  | immersion_silver
  | enig
  | hard_gold

// A round test pad, whose center is at x and y. The name is only a label, so it needn't be unique.
pub data Pad { name: Text, x: Coordinate, y: Coordinate, diameter: Diameter, finish: Finish }

// The pad that's nearest to another. `index` is its place in the list of pads, and `pitch` is the
// distance between their centers, rounded down.
pub data Neighbor { index: Size, pitch: Mm }

// The square of a pitch, in units of Mm. A pad has this much to its nearest probed neighbor, and a
// receptacle needs so much. It compares with a `squared_distance`, so no root has to be taken.
type Room = Int

// The room of a pad that has no probed neighbor.
const all_the_room = Int.max_value()

fn squared_distance(a: Pad, b: Pad) -> Int {
  claim result == squared_pitch(a, b) and result >= 0

  across = a.x.units - b.x.units
  along = a.y.units - b.y.units
  across * across + along * along
}

// Returns none for a pad that's alone on its board. Of equally near pads, it returns the first.
fn nearest_neighbor(pads: [Pad], index: Size) -> Neighbor? {
  require index < pads.size

  claim (result is none) == (pads.size == 1)
  claim if result is some(neighbor) { is_nearest(pads, index, neighbor) }

  if pads.size == 1 { return none }

  pad = pads[index]
  var nearest = if index == 0 { 1 } else { 0 }
  var least = squared_distance(pad, pads[nearest])
  for other in 0..pads.size {
    invariant least == squared_pitch(pad, pads[nearest]) and least >= 0
    invariant every seen in 0..other { seen == index or least <= squared_pitch(pad, pads[seen]) }

    distance = squared_distance(pad, pads[other])
    if other != index and distance < least {
      nearest = other
      least = distance
    }
  }

  Neighbor { index: nearest, pitch: Mm.units(least.isqrt()) }
}
