// What several files' tests share.

import random
import ./probe_catalog {
  BoardNet, Coordinate, Diameter, Finish, Inventory, Mm, NetPlan, NetReason, Pad, PadId, Probe,
  Receptacle, TipStyle,
}

// By default, it's a 1 mm gold pad on the x axis.
pub fn pad_at(
  x: Coordinate,
  diameter: Diameter = 1,
  finish: Finish = :enig,
  y: Coordinate = 0,
  name: Str = "TP",
) -> Pad {
  Pad { name, x, y, diameter, finish }
}

// Such pads along the x axis, from 0.
pub fn row(count: Size, pitch: Mm = 10) -> List<Pad> {
  List.filled_by(count, at => pad_at(pitch * at))
}

// A pad of any finish, from 0.4 to 1.1 mm wide. It's on a square grid of 0.635 mm with `side`
// points each way, so that several crowd each other and their pitches tie.
pub fn random_pad(edit rng: random.Rng, side: Int = 1) -> Pad {
  Pad {
    name: "TP",
    x: Mm.units(rng.below(side) * 6_350),
    y: Mm.units(rng.below(side) * 6_350),
    diameter: Mm.units(4_000 + rng.below(8) * 1_000),
    finish: Finish.all[rng.below(8)],
  }
}

// A net of 1 mm gold pads along the x axis.
pub fn net_at(name: Str, xs: [Coordinate], wanted: Int = 1, priority: Int = 0) -> BoardNet {
  BoardNet { name, pads: xs.map(x => pad_at(x)), wanted, priority }
}

// A line for each probed pad, such as "A0 P100-dome" for the first net's first pad.
pub fn probed(plan: NetPlan) -> List<Text> {
  plan.chosen.map(choice => "{label(choice.id)} {choice.probe.number}")
}

// A line for each other pad, such as "B0 too_close A0 1.1".
pub fn unprobed(plan: NetPlan) -> List<Text> {
  plan.unserved.map(refusal => "{label(refusal.id)} {describe(refusal.reason)}")
}

pub fn short_nets(plan: NetPlan) -> List<Text> {
  plan.short.map(net => "{net.name} {net.got} of {net.wanted}")
}

fn label(id: PadId) -> Text { "{Char('A' + u8(id.net))}{id.index}" }

fn describe(reason: NetReason) -> Text {
  match reason {
    :not_needed => "not_needed"
    :no_suitable_tip => "no_suitable_tip"
    :pad_too_small(narrowest) => "pad_too_small {narrowest.text().without_trailing_zeros()}"
    :no_receptacle => "no_receptacle"
    :too_close(near) => "too_close {label(near.id)} {near.pitch.text().without_trailing_zeros()}"
    :out_of_stock => "out_of_stock"
  }
}

// The fakes' sample parts, with up to 2 of each probe and `most_receptacles` of each receptacle.
pub fn scarce_inventory(edit rng: random.Rng, most_receptacles: Int) -> Inventory {
  sample = probe_catalog.sample_inventory()
  Inventory(
    sample.probes.map(probe => Probe { ..probe, stock: rng.below(3) }),
    sample.receptacles.map(each => Receptacle { ..each, stock: rng.below(most_receptacles + 1) }),
  )
}

// A catalog whose few sizes often tie, and whose barrels don't all enter their series' receptacles.
pub fn odd_inventory(edit rng: random.Rng, most_stock: Int) -> Inventory {
  probes = List.filled_by(rng.below(20), _ => Probe {
    number: "P{rng.below(100)}",
    series: "{rng.below(3)}",
    tip: TipStyle.all[rng.below(8)],
    tip_diameter: Mm.units(3_000 + rng.below(4) * 2_000),
    barrel_diameter: Mm.units(5_000 + rng.below(3) * 3_000),
    stock: rng.below(most_stock + 1),
  })

  receptacles = List.filled_by(rng.below(9), _ => Receptacle {
    number: "R{rng.below(100)}",
    series: "{rng.below(3)}",
    diameter: Mm.units(7_700 + rng.below(3) * 5_000),
    clearance: Mm.units(rng.below(3) * 2_500),
    stock: rng.below(most_stock + 1),
  })

  Inventory(probes, receptacles)
}
