// Chooses the parts for one pad.

part of probe_catalog

pub data Parts { probe: Probe, receptacle: Receptacle }

// Why a pad can't be served. It's the first of these that applies.
pub type Reason =
  // The catalog has no tip for the pad's finish.
  | no_suitable_tip
  // No suitable tip is narrower than the pad. This holds the narrowest one's diameter.
  | pad_too_small(Mm)
  // The catalog has no receptacle for any probe that would do.
  | no_receptacle
  // Every receptacle that would do needs more than the pitch to this neighbor.
  | too_close(Neighbor)
  // Parts that would do are listed, but they're sold out or went to other pads.
  | out_of_stock

// How many of each part to order, by part number. A probe's quantity includes its spares.
pub data Bill { probes: Map<Text, Int> = Map(), receptacles: Map<Text, Int> = Map() }

spec fn suits(probe: Probe, pad: Pad) -> Bool { promised_tips(pad.finish).has(probe.tip) }

spec fn fits_pad(probe: Probe, pad: Pad) -> Bool {
  suits(probe, pad) and probe.tip_diameter < pad.diameter
}

spec fn fits_pitch(receptacle: Receptacle, neighbor: Neighbor?) -> Bool {
  match neighbor {
    some(nearest) =>
      receptacle.diameter.units + 2 * receptacle.clearance.units <= nearest.pitch.units
    none => true
  }
}

spec fn holds(receptacle: Receptacle, probe: Probe) -> Bool {
  receptacle.series == probe.series and probe.barrel_diameter <= receptacle.diameter
}

spec fn would_do(probe: Probe, receptacle: Receptacle, pad: Pad, neighbor: Neighbor?) -> Bool {
  fits_pad(probe, pad) and holds(receptacle, probe) and fits_pitch(receptacle, neighbor)
}

spec fn are_left(probe: Probe, receptacle: Receptacle, bill: Bill) -> Bool {
  (bill.probes.get(probe.number) else 0) < probe.stock
    and (bill.receptacles.get(receptacle.number) else 0) < receptacle.stock
}

// Whether any listed parts would do for the pad, whatever their stock.
spec fn lists_parts(inventory: Inventory, pad: Pad, neighbor: Neighbor?) -> Bool {
  any probe in inventory.probes {
    any receptacle in inventory.receptacles { would_do(probe, receptacle, pad, neighbor) }
  }
}

spec fn has_none_left(inventory: Inventory, pad: Pad, neighbor: Neighbor?, bill: Bill) -> Bool {
  every probe in inventory.probes {
    every receptacle in inventory.receptacles {
      not (would_do(probe, receptacle, pad, neighbor) and are_left(probe, receptacle, bill))
    }
  }
}

// Whether the reason is true, and no earlier one is. That none are left is claimed separately.
spec fn applies(reason: Reason, inventory: Inventory, pad: Pad, neighbor: Neighbor?) -> Bool {
  probes = inventory.probes
  match reason {
    :no_suitable_tip => every probe in probes { not suits(probe, pad) }
    :pad_too_small(narrowest) => narrowest >= pad.diameter
      and any probe in probes { suits(probe, pad) and probe.tip_diameter == narrowest }
      and every probe in probes { not suits(probe, pad) or probe.tip_diameter >= narrowest }
    :no_receptacle =>
      probes.any(probe => fits_pad(probe, pad)) and not lists_parts(inventory, pad, none)
    :too_close(nearest) => neighbor == nearest
      and lists_parts(inventory, pad, none)
      and not lists_parts(inventory, pad, neighbor)
    :out_of_stock => lists_parts(inventory, pad, neighbor)
  }
}

// Whether `a` comes before `b`, by the widest barrel, the best style in `tips`, the widest tip and
// then the first part number.
spec fn is_better_probe(a: Probe, b: Probe, tips: [TipStyle]) -> Bool {
  if a.barrel_diameter != b.barrel_diameter { return a.barrel_diameter > b.barrel_diameter }
  if a.tip != b.tip {
    return (tips.find(a.tip) else tips.size) < (tips.find(b.tip) else tips.size)
  }

  if a.tip_diameter != b.tip_diameter { return a.tip_diameter > b.tip_diameter }
  a.number < b.number
}

// Whether `a` is slimmer than `b` with its clearance, or as slim and has an earlier part number.
spec fn is_better_receptacle(a: Receptacle, b: Receptacle) -> Bool {
  extra = a.diameter.units - b.diameter.units + 2 * (a.clearance.units - b.clearance.units)
  extra < 0 or (extra == 0 and a.number < b.number)
}

// Whether the chosen parts would lose to this probe and receptacle.
spec fn loses_to(chosen: Parts, probe: Probe, receptacle: Receptacle, tips: [TipStyle]) -> Bool {
  is_better_probe(probe, chosen.probe, tips)
    or (holds(receptacle, chosen.probe) and is_better_receptacle(receptacle, chosen.receptacle))
}

spec fn has_none_better_left(
  inventory: Inventory,
  chosen: Parts,
  pad: Pad,
  neighbor: Neighbor?,
  bill: Bill,
) -> Bool {
  every probe in inventory.probes {
    every receptacle in inventory.receptacles {
      if would_do(probe, receptacle, pad, neighbor) and are_left(probe, receptacle, bill) {
        not loses_to(chosen, probe, receptacle, promised_tips(pad.finish))
      }
    }
  }
}

// Returns the best parts for a pad, of those that `bill` hasn't used up.
fn choose(inventory: Inventory, pad: Pad, neighbor: Neighbor?, bill: Bill) -> Parts fails Reason {
  claim if succeeds {
    inventory.probes.has(result.probe)
      and inventory.receptacles.has(result.receptacle)
      and would_do(result.probe, result.receptacle, pad, neighbor)
      and are_left(result.probe, result.receptacle, bill)
  }

  claim if succeeds { has_none_better_left(inventory, result, pad, neighbor, bill) }
  claim if fails Reason(reason) { applies(reason, inventory, pad, neighbor) }
  claim if fails { has_none_left(inventory, pad, neighbor, bill) }

  tips = suitable_tips(pad.finish)
  suitable = inventory.probes.filter(probe => tips.has(probe.tip))
  narrowest = suitable.min_by(probe => probe.tip_diameter) else fail :no_suitable_tip
  if narrowest.tip_diameter >= pad.diameter { fail :pad_too_small(narrowest.tip_diameter) }

  probes = suitable.filter(probe => probe.tip_diameter < pad.diameter)
  if not holds_any(inventory.receptacles, probes) { fail :no_receptacle }

  fitting = inventory.receptacles.filter(receptacle => receptacle.fits_beside(neighbor))
  if neighbor is some(nearest) and not holds_any(fitting, probes) { fail :too_close(nearest) }

  best_in_stock(probes, fitting, tips, bill) else fail :out_of_stock
}

fn Receptacle.fits_beside(self, neighbor: Neighbor?) -> Bool {
  nearest = neighbor else return true
  @footprint() <= nearest.pitch
}

fn holds_any(receptacles: [Receptacle], probes: [Probe]) -> Bool {
  widest = widest_by_series(receptacles)
  probes.any(probe => is_held(probe, widest))
}

// The diameter of each series' widest receptacle, which saves trying every probe in each of them.
fn widest_by_series(receptacles: [Receptacle]) -> Map<Text, Mm> {
  claim every probe: Probe {
    is_held(probe, result) == any receptacle in receptacles { holds(receptacle, probe) }
  }

  var widest = Map<Text, Mm>()
  for Receptacle { series, diameter, .. } in receptacles {
    widest[series] = max(widest.get(series) else diameter, diameter)
  }

  widest
}

fn is_held(probe: Probe, widest: Map<Text, Mm>) -> Bool {
  widest.get(probe.series) is some(diameter) and probe.barrel_diameter <= diameter
}

// Returns the best probe that's left, in the slimmest receptacle that's left for it.
fn best_in_stock(
  probes: [Probe],
  receptacles: [Receptacle],
  tips: [TipStyle],
  bill: Bill,
) -> Parts? {
  claim if result is some(parts) {
    probes.has(parts.probe)
      and receptacles.has(parts.receptacle)
      and holds(parts.receptacle, parts.probe)
      and are_left(parts.probe, parts.receptacle, bill)
  }

  claim if result is some(parts) {
    every probe in probes {
      every receptacle in receptacles {
        if holds(receptacle, probe) and are_left(probe, receptacle, bill) {
          not loses_to(parts, probe, receptacle, tips)
        }
      }
    }
  }

  claim if result is none {
    every probe in probes {
      every receptacle in receptacles {
        not holds(receptacle, probe) or not are_left(probe, receptacle, bill)
      }
    }
  }

  holders = receptacles.filter(
    receptacle => has_left(bill.receptacles, receptacle.number, receptacle.stock)
  )
  widest = widest_by_series(holders)
  available = probes.filter(
    probe => is_held(probe, widest) and has_left(bill.probes, probe.number, probe.stock)
  )
  probe = try available.min_by(each => probe_sort_key(each, tips))

  matching = holders.filter(
    receptacle => receptacle.series == probe.series and probe.barrel_diameter <= receptacle.diameter
  )
  receptacle = try matching.min_by(each => (each.footprint(), each.number[..]))
  Parts { probe, receptacle }
}

fn has_left(ordered: Map<Text, Int>, number: Str, stock: Size) -> Bool {
  (ordered.get(number) else 0) < stock
}

// The widest barrel comes first, since it lasts longest, and then the best style and the widest
// tip.
fn probe_sort_key(probe: Probe, tips: [TipStyle]) -> (Mm, Int, Mm, Str) {
  style = tips.find(probe.tip) else panic("only probes with a suitable tip are ranked")
  (-probe.barrel_diameter, style, -probe.tip_diameter, probe.number)
}
