// What several files' tests share.

import ./probe_catalog { Inventory, Mm, Probe, Receptacle, TipStyle }
import random

// A catalog whose few sizes often tie, and whose barrels don't all enter their series' receptacles.
pub fn odd_inventory(edit rng: random.Rng, most_stock: Int) -> Inventory {
  probes = List.filled_by(rng.below(20), _ => Probe {
    number: "P{rng.below(100)}",
    series: "{rng.below(3)}",
    tip: TipStyle.all[rng.below(8)],
    tip_diameter: Mm.units(3_000 + rng.below(4) * 2_000),
    barrel_diameter: Mm.units(5_000 + rng.below(3) * 3_000),
    stock: rng.below(most_stock + 1),
  })

  receptacles = List.filled_by(rng.below(9), _ => Receptacle {
    number: "R{rng.below(100)}",
    series: "{rng.below(3)}",
    diameter: Mm.units(7_700 + rng.below(3) * 5_000),
    clearance: Mm.units(rng.below(3) * 2_500),
    stock: rng.below(most_stock + 1),
  })

  Inventory(probes, receptacles)
}
