// What the claims about both kinds of plan mean. Nothing here runs, and it's kept apart from the
// code so that one slip can't change both.

part of probe_catalog

spec fn square(n: Int) -> Int { n * n }

// The square of the distance between two pads' centers, in units of Mm.
spec fn squared_pitch(a: Pad, b: Pad) -> Int {
  square(a.x.units - b.x.units) + square(a.y.units - b.y.units)
}

// Whether `neighbor` is a nearest pad to the one at `index`, at the pitch that it gives.
spec fn is_nearest(pads: [Pad], index: Int, neighbor: Neighbor) -> Bool {
  if not (0 <= index < pads.size and neighbor.index < pads.size) { return false }

  least = squared_pitch(pads[index], pads[neighbor.index])
  neighbor.index != index
    and neighbor.pitch >= 0
    and square(neighbor.pitch.units) <= least < square(neighbor.pitch.units + 1)
    and every other in 0..pads.size {
      other == index or least <= squared_pitch(pads[index], pads[other])
    }
}

// README.md's table, which the claims read in place of the code's.
spec fn promised_tips(finish: Finish) -> [TipStyle] {
  match finish {
    :hasl => [:crown, :serrated, :chisel]
    :lead_free_hasl => [:chisel, :blade, :crown]
    :osp | :bare_copper => [:blade, :spear, :chisel]
    :immersion_tin | :immersion_silver => [:crown, :serrated, :dome]
    :enig | :hard_gold => [:dome, :flat]
  }
}

// A receptacle's width with its clearance, in units of Mm.
spec fn span(receptacle: Receptacle) -> Int {
  receptacle.diameter.units + 2 * receptacle.clearance.units
}

// Whether the circles around two receptacles' clearances share any area. Both sides are doubled, so
// that no diameter has to be halved.
spec fn overlap(a: Receptacle, a_pad: Pad, b: Receptacle, b_pad: Pad) -> Bool {
  4 * squared_pitch(a_pad, b_pad) < square(span(a) + span(b))
}

spec fn suits(probe: Probe, pad: Pad) -> Bool { promised_tips(pad.finish).has(probe.tip) }

spec fn fits_pad(probe: Probe, pad: Pad) -> Bool {
  suits(probe, pad) and probe.tip_diameter < pad.diameter
}

spec fn fits_pitch(receptacle: Receptacle, neighbor: Neighbor?) -> Bool {
  match neighbor {
    some(nearest) => span(receptacle) <= nearest.pitch.units
    none => true
  }
}

spec fn holds(receptacle: Receptacle, probe: Probe) -> Bool {
  receptacle.series == probe.series and probe.barrel_diameter <= receptacle.diameter
}

spec fn would_do(probe: Probe, receptacle: Receptacle, pad: Pad, neighbor: Neighbor?) -> Bool {
  fits_pad(probe, pad) and holds(receptacle, probe) and fits_pitch(receptacle, neighbor)
}

spec fn probes_in(bill: Bill, number: Text) -> Int { bill.probes.get(number) else 0 }

spec fn receptacles_in(bill: Bill, number: Text) -> Int { bill.receptacles.get(number) else 0 }

spec fn are_left(probe: Probe, receptacle: Receptacle, bill: Bill) -> Bool {
  probes_in(bill, probe.number) < probe.stock
    and receptacles_in(bill, receptacle.number) < receptacle.stock
}

// Whether any listed parts would do for the pad, whatever their stock.
spec fn lists_parts(inventory: Inventory, pad: Pad, neighbor: Neighbor?) -> Bool {
  any probe in inventory.probes {
    any receptacle in inventory.receptacles { would_do(probe, receptacle, pad, neighbor) }
  }
}

spec fn has_none_left(inventory: Inventory, pad: Pad, neighbor: Neighbor?, bill: Bill) -> Bool {
  every probe in inventory.probes {
    every receptacle in inventory.receptacles {
      not (would_do(probe, receptacle, pad, neighbor) and are_left(probe, receptacle, bill))
    }
  }
}

// Whether the reason is true, and no earlier one is. That none are left is claimed separately.
spec fn applies(reason: Reason, inventory: Inventory, pad: Pad, neighbor: Neighbor?) -> Bool {
  probes = inventory.probes
  match reason {
    :no_suitable_tip => every probe in probes { not suits(probe, pad) }
    :pad_too_small(narrowest) => narrowest >= pad.diameter
      and any probe in probes { suits(probe, pad) and probe.tip_diameter == narrowest }
      and every probe in probes { not suits(probe, pad) or probe.tip_diameter >= narrowest }
    :no_receptacle =>
      probes.any(probe => fits_pad(probe, pad)) and not lists_parts(inventory, pad, none)
    :too_close(nearest) => neighbor == nearest
      and lists_parts(inventory, pad, none)
      and not lists_parts(inventory, pad, neighbor)
    :out_of_stock => lists_parts(inventory, pad, neighbor)
  }
}

// Whether `a` comes before `b`, by the widest barrel, the best style in `tips`, the widest tip and
// then the first part number.
spec fn is_better_probe(a: Probe, b: Probe, tips: [TipStyle]) -> Bool {
  if a.barrel_diameter != b.barrel_diameter { return a.barrel_diameter > b.barrel_diameter }
  if a.tip != b.tip {
    return (tips.find(a.tip) else tips.size) < (tips.find(b.tip) else tips.size)
  }

  if a.tip_diameter != b.tip_diameter { return a.tip_diameter > b.tip_diameter }
  a.number < b.number
}

// Whether `a` is slimmer than `b` with its clearance, or as slim and has an earlier part number.
spec fn is_better_receptacle(a: Receptacle, b: Receptacle) -> Bool {
  span(a) < span(b) or (span(a) == span(b) and a.number < b.number)
}

// Whether the chosen parts would lose to this probe and receptacle.
spec fn loses_to(chosen: Parts, probe: Probe, receptacle: Receptacle, tips: [TipStyle]) -> Bool {
  is_better_probe(probe, chosen.probe, tips)
    or (holds(receptacle, chosen.probe) and is_better_receptacle(receptacle, chosen.receptacle))
}

spec fn has_none_better_left(
  inventory: Inventory,
  chosen: Parts,
  pad: Pad,
  neighbor: Neighbor?,
  bill: Bill,
) -> Bool {
  every probe in inventory.probes {
    every receptacle in inventory.receptacles {
      if would_do(probe, receptacle, pad, neighbor) and are_left(probe, receptacle, bill) {
        not loses_to(chosen, probe, receptacle, promised_tips(pad.finish))
      }
    }
  }
}

// Whether the bill has just these parts.
spec fn bill_lists(bill: Bill, chosen: [Parts]) -> Bool {
  every number: Text {
    probes_in(bill, number) == chosen.count(parts => parts.probe.number == number)
      and receptacles_in(bill, number) == chosen.count(parts => parts.receptacle.number == number)
  }
}

spec fn is_in_stock(bill: Bill, inventory: Inventory) -> Bool {
  every probe in inventory.probes { probes_in(bill, probe.number) <= probe.stock }
    and every receptacle in inventory.receptacles {
      receptacles_in(bill, receptacle.number) <= receptacle.stock
    }
}

// Whether `spares` gives what the bill has of this probe beyond `count`, or else leaves it out.
spec fn lists_extra(spares: Map<Text, Int>, bill: Bill, number: Text, count: Int) -> Bool {
  extra = probes_in(bill, number) - count
  match spares.get(number) {
    some(spare) => spare == extra and spare > 0
    none => extra <= 0
  }
}

// Whether `quantity` is `count` and the fewest spares that reach the percentage, or else all that
// the supplier has.
spec fn is_due(quantity: Int, count: Int, stock: Int, percent: Int) -> Bool {
  spare = quantity - count
  count <= quantity <= stock
    and 100 * (spare - 1) < count * percent
    and (100 * spare >= count * percent or quantity == stock)
}

// Whether `bill` is `bare` with the spares that each listed probe is due, and nothing else.
spec fn has_spares_due(bill: Bill, bare: Bill, inventory: Inventory, percent: Int) -> Bool {
  identical(bill.receptacles, bare.receptacles)
    and every probe in inventory.probes {
      is_due(probes_in(bill, probe.number), probes_in(bare, probe.number), probe.stock, percent)
    }
    and every number: Text {
      probes_in(bill, number) == probes_in(bare, number)
        or inventory.probes.any(probe => probe.number == number)
    }
}

// A receptacle that fits the pitch to the nearest pad also fits the distance to any other.
proof fn fits_each_distance(receptacle: Receptacle, pads: [Pad], index: Size, other: Size) {
  require index < pads.size, other < pads.size, other != index
  require fits_pitch(receptacle, nearest_neighbor(pads, index))

  claim square(span(receptacle)) <= squared_pitch(pads[index], pads[other])

  if nearest_neighbor(pads, index) is some(nearest) {
    // Without this step, the proof needs a long search.
    prove square(nearest.pitch.units) <= squared_pitch(pads[index], pads[other])
  }
}
