// Checks that crowded boards of 2,000 nets and 5,000 pads are each planned in under 10 seconds.

import probe_catalog { BoardNet, Finish, Inventory, Mm, Pad, Probe, Receptacle, TipStyle }
import random

// The fakes' sample catalog, which only tests can import.
fn sample_catalog() -> Inventory {
  var probes = List<Probe>(), receptacles = List<Receptacle>()
  stock = 10_000
  sizes: [(Str, Mm, Mm, Mm, Mm)] = [
    ("100", 0.9, 1.37, 1.74, 0.4),
    ("75", 0.6, 1.02, 1.355, 0.275),
    ("50", 0.4, 0.78, 0.97, 0.15),
  ]

  for (series, tip_diameter, barrel_diameter, diameter, clearance) in sizes {
    receptacles.push(Receptacle { number: "R{series}", series, diameter, clearance, stock })
    for tip in [TipStyle.dome, TipStyle.crown, TipStyle.blade] {
      number = "P{series}-{tip.name}"
      probes.push(Probe { number, series, tip, tip_diameter, barrel_diameter, stock })
    }
  }

  Inventory(probes, receptacles)
}

// The pads are scattered over a square. The ground net goes first, with at least `ground_pads`.
fn board(side_mm: Int, ground_pads: Int, ground_probes: Int) -> List<BoardNet> {
  var rng = random.new(1)
  var nets =
    List.filled_by(2_000, at => BoardNet { name: "N{at}", pads: [], priority: rng.below(3) })
  nets[0] = BoardNet { name: "GND", pads: [], wanted: ground_probes, priority: 3 }
  for at in 0..5_000 {
    net = if at < 2_000 { at } else if at < 1_999 + ground_pads { 0 } else { rng.below(2_000) }
    nets[net].pads.push(Pad {
      name: "TP{at}",
      x: Mm.units(rng.below(side_mm * 10_000)),
      y: Mm.units(rng.below(side_mm * 10_000)),
      diameter: Mm.units(5_000 + rng.below(8) * 1_000),
      finish: Finish.all[rng.below(8)],
    })
  }

  nets
}

fn main() {
  for side_mm in [2, 40, 70, 100, 200] {
    for (ground_pads, ground_probes) in [(1, 1), (1_000, 100), (3_001, 1), (3_001, 3_001)] {
      nets = board(side_mm, ground_pads, ground_probes)
      start = Clock.monotonic()
      plan = sample_catalog().plan_by_nets(nets)
      took = Clock.monotonic() - start

      Console.print("{side_mm} mm, {ground_probes} of {ground_pads} ground pads: {took.ms()} ms")
      if plan.chosen.size + plan.unserved.size != 5_000 { panic("a pad has no answer") }
      if took >= 10s { panic("planning took too long") }
    }
  }
}
