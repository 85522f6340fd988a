// Checks that crowded boards of 2,000 nets and 5,000 pads are each planned in under 10 seconds.
// It also pins seven of those plans by their fingerprints, so it fails if any of them changes.

import probe_catalog {
  BoardNet, Finish, Inventory, Mm, NetChoice, NetPlan, Pad, Parts, Probe, Receptacle, TipStyle,
  Unprobed,
}
import random

const plenty = 10_000

// Every style but `other`, which is never chosen.
const known_tips: List<TipStyle> = TipStyle.all.filter(tip => tip != :other)

// A copy of the fakes' sample parts, since a script can't import those.
fn sample_catalog() -> Inventory {
  var probes = List<Probe>(), receptacles = List<Receptacle>()
  stock = plenty
  sizes: [(Str, Mm, Mm, Mm, Mm)] = [
    ("100", 0.9, 1.37, 1.74, 0.4),
    ("75", 0.6, 1.02, 1.355, 0.275),
    ("50", 0.4, 0.78, 0.97, 0.15),
  ]

  for (series, tip_diameter, barrel_diameter, diameter, clearance) in sizes {
    receptacles.push(Receptacle { number: "R{series}", series, diameter, clearance, stock })
    for tip in [TipStyle.dome, TipStyle.crown, TipStyle.blade] {
      number = "P{series}-{tip.name}"
      probes.push(Probe { number, series, tip, tip_diameter, barrel_diameter, stock })
    }
  }

  Inventory(probes, receptacles)
}

// A probe and the receptacle of one of the sample's series. As `at` counts up, they take each
// series over and over.
fn sample_parts(sample: Inventory, at: Size) -> Parts {
  receptacle = sample.receptacles[at % sample.receptacles.size]
  probe = sample.probes.first_where(each => each.series == receptacle.series)
    else panic("each series has probes")
  Parts { probe, receptacle }
}

// The sample's three series, with this many probes in all, and `kinds` of receptacle in each.
fn large_catalog(probes: Size, probe_stock: Size, kinds: u16, receptacle_stock: Size) -> Inventory {
  sample = sample_catalog()
  Inventory(
    List.filled_by(probes, at => Probe {
      ..sample_parts(sample, at).probe,
      number: "P{at}",
      tip: known_tips[at % known_tips.size],
      stock: probe_stock,
    }),
    List.filled_by(3 * Int(kinds), at => Receptacle {
      ..sample_parts(sample, at).receptacle,
      number: "R{at}",
      stock: receptacle_stock,
    }),
  )
}

type Shortage = nothing | probes | receptacles | both

// A catalog of up to 12 series, whose sizes are scattered around the sample's so that few parts are
// alike. Whatever is short has enough for at most 1,500 pads.
fn drawn_catalog(edit rng: random.Rng, shortage: Shortage) -> Inventory {
  sample = sample_catalog()
  series = 3 * (1 + rng.below(4))
  lacks_probes = shortage is :probes | :both
  lacks_receptacles = shortage is :receptacles | :both
  probe_count = 200 + rng.below(if lacks_probes { 550 } else { 4_800 })
  receptacle_count = 30 + rng.below(if lacks_receptacles { 120 } else { 2_970 })

  probes = List.filled_by(probe_count, at => {
    like = sample_parts(sample, at).probe
    Probe {
      number: "P{at}",
      series: "S{at % series}",
      tip: known_tips[rng.below(known_tips.size)],
      tip_diameter: like.tip_diameter + Mm.units(rng.below(2_000) - 1_000),
      barrel_diameter: like.barrel_diameter - Mm.units(rng.below(1_000)),
      stock: if lacks_probes { 1_500 / probe_count } else { plenty },
    }
  })

  receptacles = List.filled_by(receptacle_count, at => {
    like = sample_parts(sample, at).receptacle
    Receptacle {
      ..like,
      number: "R{at}",
      series: "S{at % series}",
      diameter: like.diameter + Mm.units(rng.below(1_000)),
      stock: if lacks_receptacles { 1_500 / receptacle_count } else { plenty },
    }
  })

  Inventory(probes, receptacles)
}

// The pads are scattered over a square. The ground net goes first, with at least `ground_pads`.
fn board(side_mm: Int, ground_pads: Int, ground_probes: Int) -> List<BoardNet> {
  var rng = random.new(1)
  var nets =
    List.filled_by(2_000, at => BoardNet { name: "N{at}", pads: [], priority: rng.below(3) })
  nets[0] = BoardNet { name: "GND", pads: [], wanted: ground_probes, priority: 3 }
  for at in 0..5_000 {
    net = if at < 2_000 { at } else if at < 1_999 + ground_pads { 0 } else { rng.below(2_000) }
    nets[net].pads.push(Pad {
      name: "TP{at}",
      x: Mm.units(rng.below(side_mm * 10_000)),
      y: Mm.units(rng.below(side_mm * 10_000)),
      diameter: Mm.units(5_000 + rng.below(8) * 1_000),
      finish: Finish.all[rng.below(8)],
    })
  }

  nets
}

fn plan_in_time(label: Str, inventory: Inventory, nets: [BoardNet]) -> NetPlan {
  start = Clock.monotonic()
  plan = inventory.plan_by_nets(nets)
  took = Clock.monotonic() - start

  Console.print("{label}: {took.ms()} ms")
  if plan.chosen.size + plan.unserved.size != 5_000 { panic("a pad has no answer") }
  if took >= 10s { panic("planning took too long") }
  plan
}

// A hash of a plan's pads, parts, reasons, short nets and bill.
fn fingerprint(plan: NetPlan) -> u32 {
  var text = ""
  for NetChoice { id, probe, receptacle, .. } in plan.chosen {
    text.add("{id.net} {id.index} {probe.number} {receptacle.number},")
  }

  for Unprobed { id, reason, .. } in plan.unserved { text.add("{id.net} {id.index} {reason},") }
  for net in plan.short { text.add("{net.net} {net.got},") }
  for quantities in [plan.bill.probes, plan.bill.receptacles] {
    for number, quantity in quantities { text.add("{number} {quantity},") }
  }

  var hash: u32 = 0
  for byte in text.bytes { hash = hash *% 1_000_003 +% u32(byte) }
  hash
}

fn plan_from_sample_catalog() {
  for side_mm in [2, 40, 70, 100, 200] {
    for (ground_pads, ground_probes) in [(1, 1), (1_000, 100), (3_001, 1), (3_001, 3_001)] {
      label = "{side_mm} mm, {ground_probes} of {ground_pads} ground pads"
      _ = plan_in_time(label, sample_catalog(), board(side_mm, ground_pads, ground_probes))
    }
  }
}

// These boards are too large for the slow model, so each plan is pinned by its fingerprint.
fn plan_from_large_catalogs() {
  cases: [(Str, Inventory, Int, u32)] = [
    ("20 kinds run out", large_catalog(5_000, plenty, 20, 25), 1_492, 1_329_353_720),
    ("one kind runs out", large_catalog(5_000, plenty, 1, 500), 1_492, 833_782_899),
    ("probes run out, 20 kinds", large_catalog(1_000, 2, 20, plenty), 1_716, 2_802_243_476),
    ("probes run out, one kind", large_catalog(1_000, 2, 1, plenty), 1_716, 708_003_932),
    ("1,000 kinds", large_catalog(5_000, plenty, 1_000, plenty), 1_950, 751_443_348),
    ("20,000 probes", large_catalog(20_000, plenty, 100, plenty), 1_950, 2_353_294_480),
    ("both run out", large_catalog(400, 5, 5, 100), 1_489, 4_185_867_999),
  ]

  for (label, inventory, probes, expected) in cases {
    plan = plan_in_time(label, inventory, board(150, 1, 1))
    if plan.chosen.size != probes or fingerprint(plan) != expected { panic("the plan has changed") }
  }
}

fn plan_from_drawn_catalogs() {
  var rng = random.new(1)
  for _ in 0..2 {
    for shortage in Shortage.all {
      inventory = drawn_catalog(edit rng, shortage)
      label = "{inventory.probes.size} probes and {inventory.receptacles.size} receptacles"
      _ = plan_in_time("{label}, short of {shortage}", inventory, board(150, 1, 1))
    }
  }
}

fn main() {
  plan_from_sample_catalog()
  plan_from_drawn_catalogs()
  plan_from_large_catalogs()
}
