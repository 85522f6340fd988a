// What the claims about a plan by pads mean. Nothing here runs.

part of probe_catalog

spec fn Choice.parts(self) -> Parts { Parts { probe: @probe, receptacle: @receptacle } }

// Whether the barrel is no wider than its receptacle, nor than the pitch to the nearest pad.
spec fn barrel_fits(choice: Choice, pads: [Pad]) -> Bool {
  barrel = choice.probe.barrel_diameter
  choice.index < pads.size
    and barrel <= choice.receptacle.diameter
    and if nearest_neighbor(pads, choice.index) is some(nearest) { barrel <= nearest.pitch }
}

spec fn is_sound(choice: Choice, inventory: Inventory, pads: [Pad]) -> Bool {
  choice.index < pads.size
    and choice.pad == pads[choice.index]
    and inventory.probes.has(choice.probe)
    and inventory.receptacles.has(choice.receptacle)
    and would_do(choice.probe, choice.receptacle, choice.pad, nearest_neighbor(pads, choice.index))
}

spec fn is_best(choice: Choice, inventory: Inventory, pads: [Pad], bill: Bill) -> Bool {
  choice.index < pads.size
    and has_none_better_left(
      inventory,
      choice.parts(),
      choice.pad,
      nearest_neighbor(pads, choice.index),
      bill,
    )
}

spec fn is_justified(refusal: Unserved, inventory: Inventory, pads: [Pad], bill: Bill) -> Bool {
  refusal.index < pads.size
    and refusal.pad == pads[refusal.index]
    and applies(refusal.reason, inventory, refusal.pad, nearest_neighbor(pads, refusal.index))
    and has_none_left(inventory, refusal.pad, nearest_neighbor(pads, refusal.index), bill)
}

spec fn answers_for(plan: Plan, index: Int) -> Int {
  plan.chosen.count(choice => choice.index == index)
    + plan.unserved.count(refusal => refusal.index == index)
}

// How many probes would do for the pad, and are in stock with a receptacle that would do.
spec fn options_for(inventory: Inventory, pad: Pad, neighbor: Neighbor?) -> Int {
  inventory.probes.count(probe => any receptacle in inventory.receptacles {
    would_do(probe, receptacle, pad, neighbor) and probe.stock > 0 and receptacle.stock > 0
  })
}

// Each footprint is at most the distance between the two pads, so their halves add up to no more.
proof fn sound_choices_are_apart(a: Choice, b: Choice, inventory: Inventory, pads: [Pad]) {
  require is_sound(a, inventory, pads), is_sound(b, inventory, pads)

  claim a.index == b.index or not overlap(a.receptacle, a.pad, b.receptacle, b.pad)

  if a.index == b.index { return }
  fits_each_distance(a.receptacle, pads, a.index, b.index)
  fits_each_distance(b.receptacle, pads, b.index, a.index)  // The same holds from the other side.
}
