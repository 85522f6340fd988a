import random
import ./helpers { pad_at, random_pad, scarce_inventory }

fn probes_of(plan: Plan) -> List<Text> {
  plan.chosen.map(choice => "{choice.pad.name} {choice.probe.number}")
}

fn reasons_of(plan: Plan) -> List<(Text, Reason)> {
  plan.unserved.map(refusal => (refusal.pad.name, refusal.reason))
}

test "each pad gets parts or a reason, and the bill adds the parts up" {
  plan = sample_inventory().plan([
    pad_at(0, name: "A"),
    pad_at(2.54, finish: :hasl, name: "B"),
    pad_at(20, diameter: 0.3, name: "tiny"),
    pad_at(21.27, name: "C"),
    pad_at(30, name: "left"),
    pad_at(31, name: "right"),
  ])

  expect probes_of(plan) == ["A P100-dome", "B P100-crown", "C P50-dome"]
  expect reasons_of(plan) == [
    ("tiny", :pad_too_small(0.4)),
    ("left", :too_close(Neighbor { index: 5, pitch: 1 })),
    ("right", :too_close(Neighbor { index: 4, pitch: 1 })),
  ]

  expect plan.bill.probes == Map.of_pairs([("P100-dome", 1), ("P100-crown", 1), ("P50-dome", 1)])
  expect plan.bill.receptacles == Map.of_pairs([("R100", 2), ("R50", 1)])
}

test "no pads need no parts" { expect sample_inventory().plan([]) == Plan {} }

test "a pad that's listed twice isn't drilled twice" {
  plan = sample_inventory().plan([pad_at(0, name: "A"), pad_at(0, name: "A")])
  expect plan.chosen.is_empty() and plan.unserved.map(refusal => refusal.index) == [0, 1]
}

test "pads fall back on slimmer barrels until the stock runs out" {
  pads = [pad_at(0, name: "A"), pad_at(5, name: "B"), pad_at(10, name: "C"), pad_at(15, name: "D")]
  plan = sample_inventory(stock: 1).plan(pads)
  expect probes_of(plan) == ["A P100-dome", "B P75-dome", "C P50-dome"]
  expect reasons_of(plan) == [("D", :out_of_stock)]
}

test "a pad with other options leaves a scarce part to the pad that needs it" {
  sample = sample_inventory(stock: 1)
  inventory = Inventory(sample.probes[..2], sample_inventory().receptacles)
  plan = inventory.plan([
    pad_at(0, finish: :immersion_tin, name: "tin"),
    pad_at(5, finish: :hasl, name: "solder"),
  ])
  expect probes_of(plan) == ["tin P100-dome", "solder P100-crown"]
}

test "a pad with room for only one series gets its scarce parts before a pad that has more room" {
  sample = sample_inventory(stock: 1)
  inventory = Inventory(sample.probes, [sample.receptacles[0], sample.receptacles[2]])
  plan = inventory.plan([
    pad_at(0, name: "roomy"),
    pad_at(10, name: "also roomy"),
    pad_at(20, name: "tight"),
    pad_at(21.27, diameter: 0.3, name: "tiny"),
  ])

  expect probes_of(plan) == ["roomy P100-dome", "tight P50-dome"]
  expect reasons_of(plan) == [("also roomy", :out_of_stock), ("tiny", :pad_too_small(0.4))]
}

test "a dense board of 2,500 pads is served in full" {
  pads = List.filled_by(2_500, at => Pad {
    name: "TP{at}",
    x: Mm.units(at % 50 * 19_050),
    y: Mm.units(at / 50 * 19_050),
    diameter: 1,
    finish: Finish.all[at % 8],
  })

  expect sample_inventory().plan(pads).bill.receptacles == Map.of_pairs([("R75", 2_500)])
}

// Sizes are drawn in whole millimeters from a few values, so that they often clash or tie.
type Few = Int where 0 <= it <= 3
type Offset = Int where 0 <= it <= 12

data DrawnPad { x: Offset, y: Offset, diameter: Few, finish: Finish }
data DrawnProbe { series: Bool, tip: TipStyle, diameter: Few, stock: Few }
data DrawnReceptacle { series: Bool, diameter: Few, clearance: Bool, stock: Few }

fn mm(whole: Int) -> Mm { Mm.units(whole * 10_000) }

test "any plan keeps the rules" (
  spots: List<DrawnPad>,
  drawn_probes: List<DrawnProbe>,
  drawn_receptacles: List<DrawnReceptacle>,
) {
  pads = spots.map(it => Pad {
    name: "TP",
    x: mm(it.x),
    y: mm(it.y),
    diameter: mm(it.diameter + 1),
    finish: it.finish,
  })

  var probes = List<Probe>(), receptacles = List<Receptacle>()
  for at, it in drawn_probes {
    size = mm(it.diameter + 1)
    probes.push(Probe {
      number: "P{at}",
      series: "{it.series}",
      tip: it.tip,
      tip_diameter: size,
      barrel_diameter: size,
      stock: it.stock,
    })
  }

  for at, it in drawn_receptacles {
    receptacles.push(Receptacle {
      number: "R{at}",
      series: "{it.series}",
      diameter: mm(it.diameter + 1),
      clearance: if it.clearance { 0.5 } else { 0 },
      stock: it.stock,
    })
  }

  plan = Inventory(probes, receptacles).plan(pads)
  served = plan.chosen.map(choice => Int(choice.index))
  refused = plan.unserved.map(refusal => Int(refusal.index))
  expect served.is_sorted() and refused.is_sorted()
  expect (served + refused).sorted() == List.filled_by(pads.size, index => index)

  for at, a in plan.chosen {
    expect a.probe.tip_diameter < a.pad.diameter and a.probe.series == a.receptacle.series
    expect a.probe.barrel_diameter <= a.receptacle.diameter
    expect plan.chosen.count(b => b.probe == a.probe) <= a.probe.stock
    expect plan.chosen.count(b => b.receptacle == a.receptacle) <= a.receptacle.stock
    for b in plan.chosen[..at] {
      distance = F64((a.pad.x - b.pad.x).units).hypot(F64((a.pad.y - b.pad.y).units))
      expect distance >= radius(a.receptacle) + radius(b.receptacle)
    }
  }
}

fn radius(receptacle: Receptacle) -> F64 {
  F64(receptacle.diameter.units) / 2.0 + F64(receptacle.clearance.units)
}

// A slow planner, written from README.md and NOTES.md. It returns each pad's parts, if it gets any.
fn model_plan(inventory: Inventory, pads: [Pad]) -> List<Parts?> {
  usable = List.filled_by(pads.size, index => usable_parts(inventory, pads, index))
  order = List
    .filled_by(pads.size, index => index)
    .sorted_by(index => (Set.of(usable[index].map(parts => parts.probe.number)).size, index))

  var given = List<Parts?>.filled(pads.size, none)
  for index in order {
    taken = given.filter_map(parts => parts)
    given[index] = usable[index].first_where(
      parts => taken.count(other => other.probe == parts.probe) < parts.probe.stock
        and taken.count(other => other.receptacle == parts.receptacle) < parts.receptacle.stock
    )
  }

  given
}

// Each probe and receptacle in stock that would do for a pad, best first.
fn usable_parts(inventory: Inventory, pads: [Pad], index: Int) -> List<Parts> {
  pad = pads[index]
  tips = suitable_tips(pad.finish)
  var usable = List<Parts>()
  for receptacle in inventory.receptacles {
    pitch = (receptacle.diameter + receptacle.clearance * 2).units
    crowding = pads.count(
      other => (other.x - pad.x).units.pow(2) + (other.y - pad.y).units.pow(2) < pitch.pow(2)
    )
    if crowding > 1 or receptacle.stock == 0 { continue }  // The pad itself is always counted.

    for probe in inventory.probes {
      fits = tips.has(probe.tip) and probe.tip_diameter < pad.diameter
      enters = probe.series == receptacle.series and probe.barrel_diameter <= receptacle.diameter
      if fits and enters and probe.stock > 0 { usable.push(Parts { probe, receptacle }) }
    }
  }

  usable.sorted_by(
    it => (
      (-it.probe.barrel_diameter, tips.find(it.probe.tip) else 0, -it.probe.tip_diameter),
      it.probe.number[..],
      it.receptacle.diameter + it.receptacle.clearance * 2,
      it.receptacle.number[..],
    )
  )
}

// These boards are crowded and their stock is short, so that pads compete for parts.
test "scarce parts go to the same pads as in a slow model" (seed: u32) {
  var rng = random.new(seed)
  pads = List.filled_by(12, _ => random_pad(edit rng, side: 14))
  inventory = scarce_inventory(edit rng, most_receptacles: 4)

  var given = List<Parts?>.filled(pads.size, none)
  for Choice { index, probe, receptacle, .. } in inventory.plan(pads).chosen {
    given[index] = Parts { probe, receptacle }
  }

  expect given == model_plan(inventory, pads)
}

test "a probe that's listed in a series whose receptacles it can't enter isn't chosen" {
  sample = sample_inventory()
  misfiled = Probe { ..sample.probes[6], number: "misfiled", barrel_diameter: 2.36 }
  inventory = Inventory(sample.probes + [misfiled], sample.receptacles)
  expect probes_of(inventory.plan([pad_at(0, name: "A"), pad_at(1.27, name: "B")]))
    == ["A P50-dome", "B P50-dome"]
}
