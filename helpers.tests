// What several files' tests share.

import random
import ./probe_catalog {
  BoardNet, Coordinate, Diameter, Inventory, Mm, NetPlan, NetReason, Pad, PadId, Probe, Receptacle,
  TipStyle,
}

pub fn gold_pad(x: Coordinate, diameter: Diameter = 1) -> Pad {
  Pad { name: "TP", x, y: 0, diameter, finish: :enig }
}

// A net of 1 mm gold pads along the x axis.
pub fn net_at(name: Str, xs: [Coordinate], wanted: Int = 1, priority: Int = 0) -> BoardNet {
  BoardNet { name, pads: xs.map(x => gold_pad(x)), wanted, priority }
}

// A line for each probed pad, such as "A0 P100-dome" for the first net's first pad.
pub fn probed(plan: NetPlan) -> List<Text> {
  plan.chosen.map(choice => "{label(choice.id)} {choice.probe.number}")
}

// A line for each other pad, such as "B0 too_close A0 1.1".
pub fn unprobed(plan: NetPlan) -> List<Text> {
  plan.unserved.map(refusal => "{label(refusal.id)} {describe(refusal.reason)}")
}

pub fn short_nets(plan: NetPlan) -> List<Text> {
  plan.short.map(net => "{net.name} {net.got} of {net.wanted}")
}

fn label(id: PadId) -> Text { "{Char('A' + u8(id.net))}{id.index}" }

fn describe(reason: NetReason) -> Text {
  match reason {
    :not_needed => "not_needed"
    :no_suitable_tip => "no_suitable_tip"
    :pad_too_small(narrowest) => "pad_too_small {narrowest.text().without_trailing_zeros()}"
    :no_receptacle => "no_receptacle"
    :too_close(near) => "too_close {label(near.id)} {near.pitch.text().without_trailing_zeros()}"
    :out_of_stock => "out_of_stock"
  }
}

// A catalog whose few sizes often tie, and whose barrels don't all enter their series' receptacles.
pub fn odd_inventory(edit rng: random.Rng, most_stock: Int) -> Inventory {
  probes = List.filled_by(rng.below(20), _ => Probe {
    number: "P{rng.below(100)}",
    series: "{rng.below(3)}",
    tip: TipStyle.all[rng.below(8)],
    tip_diameter: Mm.units(3_000 + rng.below(4) * 2_000),
    barrel_diameter: Mm.units(5_000 + rng.below(3) * 3_000),
    stock: rng.below(most_stock + 1),
  })

  receptacles = List.filled_by(rng.below(9), _ => Receptacle {
    number: "R{rng.below(100)}",
    series: "{rng.below(3)}",
    diameter: Mm.units(7_700 + rng.below(3) * 5_000),
    clearance: Mm.units(rng.below(3) * 2_500),
    stock: rng.below(most_stock + 1),
  })

  Inventory(probes, receptacles)
}
