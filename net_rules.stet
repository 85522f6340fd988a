// What the claims about a plan by nets mean. Nothing here runs.

part of probe_catalog

spec fn as_choice(choice: NetChoice) -> Choice {
  Choice {
    index: choice.id.index,
    pad: choice.pad,
    probe: choice.probe,
    receptacle: choice.receptacle,
  }
}

spec fn parts_of(choice: NetChoice) -> Parts {
  Parts { probe: choice.probe, receptacle: choice.receptacle }
}

spec fn is_given(id: PadId, pad: Pad, nets: [BoardNet]) -> Bool {
  id.net < nets.size and id.index < nets[id.net].pads.size and pad == nets[id.net].pads[id.index]
}

// A receptacle's width with its clearance, in units of Mm.
spec fn span(receptacle: Receptacle) -> Int {
  receptacle.diameter.units + 2 * receptacle.clearance.units
}

spec fn fits_between(receptacle: Receptacle, a: Pad, b: Pad) -> Bool {
  square(span(receptacle)) <= squared_pitch(a, b)
}

// Whether a receptacle at the choice's pad would fit the pitch to each other probed pad.
spec fn fits_among(receptacle: Receptacle, choice: NetChoice, chosen: [NetChoice]) -> Bool {
  every other in chosen {
    other.id == choice.id or fits_between(receptacle, choice.pad, other.pad)
  }
}

spec fn barrel_fits_among(choice: NetChoice, chosen: [NetChoice]) -> Bool {
  barrel = choice.probe.barrel_diameter
  barrel <= choice.receptacle.diameter and every other in chosen {
    other.id == choice.id or square(barrel.units) <= squared_pitch(choice.pad, other.pad)
  }
}

// Whether the pad is one that was given, and its parts are listed ones that would do for it.
spec fn is_listed(choice: NetChoice, inventory: Inventory, nets: [BoardNet]) -> Bool {
  is_given(choice.id, choice.pad, nets)
    and inventory.probes.has(choice.probe)
    and inventory.receptacles.has(choice.receptacle)
    and would_do(choice.probe, choice.receptacle, choice.pad, none)
}

// Whether the parts fit among the other probes, and no better ones that do are left.
spec fn is_best_fit(
  choice: NetChoice,
  chosen: [NetChoice],
  bill: Bill,
  inventory: Inventory,
) -> Bool {
  fits_among(choice.receptacle, choice, chosen) and every probe in inventory.probes {
    every receptacle in inventory.receptacles {
      if would_do(probe, receptacle, choice.pad, none)
          and fits_among(receptacle, choice, chosen)
          and are_left(probe, receptacle, bill) {
        not loses_to(parts_of(choice), probe, receptacle, promised_tips(choice.pad.finish))
      }
    }
  }
}

spec fn bill_lists(bill: Bill, chosen: [NetChoice]) -> Bool {
  every number: Text {
    (bill.probes.get(number) else 0) == chosen.count(choice => choice.probe.number == number)
      and (bill.receptacles.get(number) else 0)
        == chosen.count(choice => choice.receptacle.number == number)
  }
}

spec fn has_right_parts(
  chosen: [NetChoice],
  bill: Bill,
  inventory: Inventory,
  nets: [BoardNet],
) -> Bool {
  every choice in chosen { is_listed(choice, inventory, nets) }
    and every choice in chosen { is_best_fit(choice, chosen, bill, inventory) }
    and bill_lists(bill, chosen)
    and is_in_stock(bill, inventory)
}

// A receptacle fits the pitch to the nearest probed pad just when it fits among them all.
proof fn nearest_decides(
  receptacle: Receptacle,
  at: Size,
  chosen: [NetChoice],
  pads: [Pad],
  nets: [BoardNet],
) {
  require at < chosen.size, chosen.size == pads.size
  require every index, choice in chosen {
    choice.pad == pads[index] and is_given(choice.id, choice.pad, nets)
  }

  require fits_pitch(chosen[at].receptacle, nearest_neighbor(pads, at))

  claim fits_pitch(receptacle, nearest_neighbor(pads, at))
    == fits_among(receptacle, chosen[at], chosen)

  if nearest_neighbor(pads, at) is some(nearest) {
    fits_each_distance(chosen[at].receptacle, pads, at, nearest.index)
    prove chosen[nearest.index].id != chosen[at].id
    if fits_pitch(receptacle, nearest) {
      prove every other in 0..pads.size {
        if other != at { fits_between(receptacle, pads[at], pads[other]) }
      } by {
        fits_each_distance(receptacle, pads, at, other)
      }
    } else {
      prove square(nearest.pitch.units + 1) <= square(span(receptacle))
      prove not fits_between(receptacle, pads[at], pads[nearest.index])
    }
  }
}

proof fn best_for_nearest_is_best_fit(
  at: Size,
  chosen: [NetChoice],
  pads: [Pad],
  bill: Bill,
  inventory: Inventory,
  nets: [BoardNet],
) {
  require at < chosen.size, chosen.size == pads.size
  require every index, choice in chosen {
    choice.pad == pads[index] and is_given(choice.id, choice.pad, nets)
  }

  require fits_pitch(chosen[at].receptacle, nearest_neighbor(pads, at))
  require has_none_better_left(
    inventory,
    parts_of(chosen[at]),
    pads[at],
    nearest_neighbor(pads, at),
    bill,
  )

  claim is_best_fit(chosen[at], chosen, bill, inventory)

  nearest_decides(chosen[at].receptacle, at, chosen, pads, nets)
  prove every receptacle in inventory.receptacles {
    fits_pitch(receptacle, nearest_neighbor(pads, at)) == fits_among(receptacle, chosen[at], chosen)
  } by {
    nearest_decides(receptacle, at, chosen, pads, nets)
  }
}

proof fn order_is_ignored(
  choice: NetChoice,
  before: [NetChoice],
  after: [NetChoice],
  bill: Bill,
  inventory: Inventory,
) {
  require is_permutation(before, after), is_best_fit(choice, before, bill, inventory)

  claim is_best_fit(choice, after, bill, inventory)

  prove every other in before { after.has(other) }
  prove every other in after { before.has(other) }
  prove every receptacle: Receptacle {
    fits_among(receptacle, choice, before) == fits_among(receptacle, choice, after)
  }
}
