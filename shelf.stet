// The parts in stock, ranked once, so that planning by nets can try many layouts quickly.

part of probe_catalog

// A probe and a receptacle that holds it, by their places in the inventory. `room` is the square of
// the least pitch that they fit.
data Pairing { probe: Size, receptacle: Size, tip: Mm, barrel: Mm, room: Int }

// The room of a pad that has no probed neighbor.
const all_the_room = Int.max_value()

// The pairings for each finish are best first, in the order that `choose` would take them.
type Shelf { pairings: List<List<Pairing>>, stock: Stock }

// How many of each part there are, by its place in the inventory.
type Stock { probes: List<Size>, receptacles: List<Size> }

fn Shelf.new(inventory: Inventory) -> Shelf {
  Shelf {
    pairings: Finish.all.map(finish => ranked_pairings(inventory, suitable_tips(finish))),
    stock: Stock {
      probes: inventory.probes.map(probe => probe.stock),
      receptacles: inventory.receptacles.map(receptacle => receptacle.stock),
    },
  }
}

fn ranked_pairings(inventory: Inventory, tips: [TipStyle]) -> List<Pairing> {
  probes = with_places(inventory.probes)
    .filter(((_, probe)) => probe.stock > 0 and tips.has(probe.tip))
    .sorted_by(((_, probe)) => rank(probe, tips))
  receptacles = with_places(inventory.receptacles)
    .filter(((_, receptacle)) => receptacle.stock > 0)
    .sorted_by(((_, receptacle)) => (receptacle.footprint(), receptacle.number[..]))

  var pairings = List<Pairing>()
  for (probe_at, probe) in probes {
    for (receptacle_at, receptacle) in receptacles {
      if receptacle.series != probe.series or probe.barrel_diameter > receptacle.diameter {
        continue
      }

      pairings.push(Pairing {
        probe: probe_at,
        receptacle: receptacle_at,
        tip: probe.tip_diameter,
        barrel: probe.barrel_diameter,
        room: receptacle.room(),
      })
    }
  }

  pairings
}

fn with_places<T: Owned + Copy>(items: [T]) -> List<(Size, T)> {
  List.filled_by(items.size, at => (at, items[at]))
}

// The square of the least pitch that a receptacle fits, which compares with a `squared_distance`.
fn Receptacle.room(self) -> Int {
  claim result == square(span(self))

  pitch = @footprint().units
  pitch * pitch
}

// Returns the pad's best pairing that fits `room` and is in `stock`, and its place in the ranking.
// A caller that knows that the first few won't do can skip them.
fn Shelf.best(self, pad: Pad, room: Int, stock: Stock, skip: Size = 0) -> (Size, Pairing)? {
  pairings = @pairings.get(Int(pad.finish)) else panic("each finish has its pairings")
  for at in skip..pairings.size {
    pairing = pairings[at]
    if pairing.room <= room and pairing.tip < pad.diameter and stock.has(pairing) {
      return (at, pairing)
    }
  }

  none
}

fn Stock.has(self, pairing: Pairing) -> Bool {
  probes = @probes.get(pairing.probe) else panic("a pairing's probe is listed")
  receptacles = @receptacles.get(pairing.receptacle) else panic("a pairing's receptacle is listed")
  probes > 0 and receptacles > 0
}

fn Stock.remove(edit self, pairing: Pairing) {
  edit probes = @probes.get(pairing.probe) else panic("a pairing's probe is listed")
  edit receptacles =
    @receptacles.get(pairing.receptacle) else panic("a pairing's receptacle is listed")
  if probes == 0 or receptacles == 0 { panic("only parts that are in stock are removed") }
  probes -= 1
  receptacles -= 1
}
