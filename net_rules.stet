// What the claims about a plan by nets mean. Nothing here runs.

part of probe_catalog

spec fn NetChoice.parts(self) -> Parts { Parts { probe: @probe, receptacle: @receptacle } }

spec fn is_in(id: PadId, nets: [BoardNet]) -> Bool {
  id.net < nets.size and id.index < nets[id.net].pads.size
}

spec fn is_given(id: PadId, pad: Pad, nets: [BoardNet]) -> Bool {
  is_in(id, nets) and pad == nets[id.net].pads[id.index]
}

spec fn is_before(id: PadId, net: Int, index: Int) -> Bool {
  id.net < net or (id.net == net and id.index < index)
}

spec fn is_in_order(ids: [PadId]) -> Bool {
  every later in 0..ids.size {
    every earlier in 0..later {
      not is_before(ids[later], ids[earlier].net, ids[earlier].index)
    }
  }
}

spec fn fits_between(receptacle: Receptacle, a: Pad, b: Pad) -> Bool {
  square(span(receptacle)) <= squared_pitch(a, b)
}

// Whether a receptacle at the choice's pad would fit the pitch to each other probed pad.
spec fn fits_among(receptacle: Receptacle, choice: NetChoice, chosen: [NetChoice]) -> Bool {
  every other in chosen {
    other.id == choice.id or fits_between(receptacle, choice.pad, other.pad)
  }
}

spec fn barrel_fits_among(choice: NetChoice, chosen: [NetChoice]) -> Bool {
  barrel = choice.probe.barrel_diameter
  barrel <= choice.receptacle.diameter and every other in chosen {
    other.id == choice.id or square(barrel.units) <= squared_pitch(choice.pad, other.pad)
  }
}

spec fn is_listed(choice: NetChoice, inventory: Inventory, nets: [BoardNet]) -> Bool {
  is_given(choice.id, choice.pad, nets) and has_parts(choice, inventory)
}

// Whether the chosen parts are listed ones that would do for the pad.
spec fn has_parts(choice: NetChoice, inventory: Inventory) -> Bool {
  inventory.probes.has(choice.probe)
    and inventory.receptacles.has(choice.receptacle)
    and would_do(choice.probe, choice.receptacle, choice.pad, none)
}

// Whether the parts fit among the other probes, and no better ones that do are left.
spec fn is_best_fit(
  choice: NetChoice,
  chosen: [NetChoice],
  bill: Bill,
  inventory: Inventory,
) -> Bool {
  fits_among(choice.receptacle, choice, chosen) and every probe in inventory.probes {
    every receptacle in inventory.receptacles {
      if would_do(probe, receptacle, choice.pad, none)
          and fits_among(receptacle, choice, chosen)
          and are_left(probe, receptacle, bill) {
        not loses_to(choice.parts(), probe, receptacle, promised_tips(choice.pad.finish))
      }
    }
  }
}

spec fn has_right_parts(
  chosen: [NetChoice],
  bill: Bill,
  inventory: Inventory,
  nets: [BoardNet],
) -> Bool {
  every choice in chosen { is_listed(choice, inventory, nets) }
    and every choice in chosen { is_best_fit(choice, chosen, bill, inventory) }
    and bill_lists(bill, chosen.map(choice => choice.parts()))
    and is_in_stock(bill, inventory)
}

spec fn probes_of_net(chosen: [NetChoice], net: Int) -> Int {
  chosen.count(choice => choice.id.net == net)
}

spec fn answers_for_pad(chosen: [NetChoice], unserved: [Unprobed], id: PadId) -> Int {
  chosen.count(choice => choice.id == id) + unserved.count(refusal => refusal.id == id)
}

// Whether `short` has just the nets that lack probes, in order and with the right counts.
spec fn lists_short_nets(short: [ShortNet], chosen: [NetChoice], nets: [BoardNet]) -> Bool {
  every entry in short {
    entry.net < nets.size
      and entry.name == nets[entry.net].name
      and entry.wanted == nets[entry.net].wanted
      and entry.got == probes_of_net(chosen, entry.net)
      and entry.got < entry.wanted
  }
    and every at, net in nets {
      probes_of_net(chosen, at) >= net.wanted or short.any(entry => entry.net == at)
    }
    and every at in 1..short.size { short[at - 1].net < short[at].net }
}

// Whether any listed parts for `pad` fit its pitch to `other`, whatever their stock.
spec fn lists_parts_beside(pad: Pad, other: Pad, inventory: Inventory) -> Bool {
  any probe in inventory.probes {
    any receptacle in inventory.receptacles {
      would_do(probe, receptacle, pad, none) and fits_between(receptacle, pad, other)
    }
  }
}

spec fn clash(a: Pad, b: Pad, inventory: Inventory) -> Bool {
  not lists_parts_beside(a, b, inventory) or not lists_parts_beside(b, a, inventory)
}

// Whether `named` is the nearest probed pad that `pad` clashes with, and of equals the first given.
spec fn is_nearest_clash(
  named: NetNeighbor,
  pad: Pad,
  chosen: [NetChoice],
  inventory: Inventory,
) -> Bool {
  any nearest in chosen {
    nearest.id == named.id
      and clash(pad, nearest.pad, inventory)
      and named.pitch >= 0
      and square(named.pitch.units)
        <= squared_pitch(pad, nearest.pad)
        < square(named.pitch.units + 1)
      and every other in chosen {
        not clash(pad, other.pad, inventory) or not is_nearer(other, nearest, pad)
      }
  }
}

spec fn is_nearer(a: NetChoice, b: NetChoice, pad: Pad) -> Bool {
  extra = squared_pitch(pad, a.pad) - squared_pitch(pad, b.pad)
  extra < 0 or (extra == 0 and is_before(a.id, b.id.net, b.id.index))
}

// Whether the reason is true for a short net's pad, and no earlier one is.
spec fn is_first_reason(
  reason: NetReason,
  pad: Pad,
  chosen: [NetChoice],
  inventory: Inventory,
) -> Bool {
  match reason {
    :not_needed => false
    :no_suitable_tip => applies(:no_suitable_tip, inventory, pad, none)
    :pad_too_small(narrowest) => applies(:pad_too_small(narrowest), inventory, pad, none)
    :no_receptacle => applies(:no_receptacle, inventory, pad, none)
    :too_close(named) =>
      lists_parts(inventory, pad, none) and is_nearest_clash(named, pad, chosen, inventory)
    :out_of_stock => lists_parts(inventory, pad, none)
      and every other in chosen { not clash(pad, other.pad, inventory) }
  }
}

// Whether parts that the bill leaves would serve the pad beside the probes as they stand.
spec fn leftovers_would_serve(
  pad: Pad,
  chosen: [NetChoice],
  bill: Bill,
  inventory: Inventory,
) -> Bool {
  every other in chosen { fits_between(other.receptacle, other.pad, pad) }
    and any probe in inventory.probes {
      any receptacle in inventory.receptacles {
        would_do(probe, receptacle, pad, none)
          and are_left(probe, receptacle, bill)
          and every other in chosen { fits_between(receptacle, pad, other.pad) }
      }
    }
}

spec fn is_explained(
  refusal: Unprobed,
  chosen: [NetChoice],
  bill: Bill,
  inventory: Inventory,
  nets: [BoardNet],
) -> Bool {
  if not is_given(refusal.id, refusal.pad, nets) { return false }
  if probes_of_net(chosen, refusal.id.net) == nets[refusal.id.net].wanted {
    return refusal.reason is :not_needed
  }

  is_first_reason(refusal.reason, refusal.pad, chosen, inventory)
    and not leftovers_would_serve(refusal.pad, chosen, bill, inventory)
}

spec fn is_least_room(room: Int, inventory: Inventory, pad: Pad) -> Bool {
  any probe in inventory.probes {
    any receptacle in inventory.receptacles {
      would_do(probe, receptacle, pad, none) and square(span(receptacle)) == room
    }
  }
    and every probe in inventory.probes {
      every receptacle in inventory.receptacles {
        not would_do(probe, receptacle, pad, none) or room <= square(span(receptacle))
      }
    }
}

// A receptacle fits the pitch to the nearest probed pad just when it fits among them all.
proof fn best_for_nearest_is_best_fit(
  at: Size,
  chosen: [NetChoice],
  pads: [Pad],
  bill: Bill,
  inventory: Inventory,
  nets: [BoardNet],
) {
  require at < chosen.size, chosen.size == pads.size
  require every index, choice in chosen {
    choice.pad == pads[index] and is_given(choice.id, choice.pad, nets)
  }

  require fits_pitch(chosen[at].receptacle, nearest_neighbor(pads, at))
  require has_none_better_left(
    inventory,
    chosen[at].parts(),
    pads[at],
    nearest_neighbor(pads, at),
    bill,
  )

  claim is_best_fit(chosen[at], chosen, bill, inventory)
}

proof fn order_is_ignored(
  choice: NetChoice,
  before: [NetChoice],
  after: [NetChoice],
  bill: Bill,
  inventory: Inventory,
) {
  require is_permutation(before, after), is_best_fit(choice, before, bill, inventory)

  claim is_best_fit(choice, after, bill, inventory)
}
