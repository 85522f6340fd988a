// Chooses the parts for one pad.

part of probe_catalog

pub data Parts { probe: Probe, receptacle: Receptacle }

// Why a pad can't be served. It's the first of these that applies.
pub type Reason =
  // The catalog has no tip for the pad's finish.
  | no_suitable_tip
  // No suitable tip is narrower than the pad. This holds the narrowest one's diameter.
  | pad_too_small(Mm)
  // The catalog has no receptacle for any probe that would do.
  | no_receptacle
  // Every receptacle that would do needs more than the pitch to this neighbor.
  | too_close(Neighbor)
  // Parts that would do are listed, but they're sold out or went to other pads.
  | out_of_stock

// How many of each part to order, by part number. A probe's quantity includes its spares.
pub data Bill { probes: Map<Text, Int> = Map(), receptacles: Map<Text, Int> = Map() }

// Returns the best parts for a pad, of those that `bill` hasn't used up.
fn choose(inventory: Inventory, pad: Pad, neighbor: Neighbor?, bill: Bill) -> Parts fails Reason {
  claim if succeeds {
    inventory.probes.has(result.probe)
      and inventory.receptacles.has(result.receptacle)
      and would_do(result.probe, result.receptacle, pad, neighbor)
      and are_left(result.probe, result.receptacle, bill)
  }

  claim if succeeds { has_none_better_left(inventory, result, pad, neighbor, bill) }
  claim if fails Reason(reason) { applies(reason, inventory, pad, neighbor) }
  claim if fails { has_none_left(inventory, pad, neighbor, bill) }

  tips = suitable_tips(pad.finish)
  suitable = inventory.probes.filter(probe => tips.has(probe.tip))
  narrowest = suitable.min_by(probe => probe.tip_diameter) else fail :no_suitable_tip
  if narrowest.tip_diameter >= pad.diameter { fail :pad_too_small(narrowest.tip_diameter) }

  probes = suitable.filter(probe => probe.tip_diameter < pad.diameter)
  if not holds_any(inventory.receptacles, probes) { fail :no_receptacle }

  fitting = inventory.receptacles.filter(receptacle => receptacle.fits_beside(neighbor))
  if neighbor is some(nearest) and not holds_any(fitting, probes) { fail :too_close(nearest) }

  best_in_stock(probes, fitting, tips, bill) else fail :out_of_stock
}

fn Receptacle.fits_beside(self, neighbor: Neighbor?) -> Bool {
  nearest = neighbor else return true
  @footprint() <= nearest.pitch
}

fn holds_any(receptacles: [Receptacle], probes: [Probe]) -> Bool {
  widest = widest_by_series(receptacles)
  probes.any(probe => is_held(probe, widest))
}

// The diameter of each series' widest receptacle, which saves trying every probe in each of them.
fn widest_by_series(receptacles: [Receptacle]) -> Map<Text, Mm> {
  claim every probe: Probe {
    is_held(probe, result) == any receptacle in receptacles { holds(receptacle, probe) }
  }

  var widest = Map<Text, Mm>()
  for Receptacle { series, diameter, .. } in receptacles {
    widest[series] = max(widest.get(series) else diameter, diameter)
  }

  widest
}

fn is_held(probe: Probe, widest: Map<Text, Mm>) -> Bool {
  widest.get(probe.series) is some(diameter) and probe.barrel_diameter <= diameter
}

// Returns the best probe that's left, in the slimmest receptacle that's left for it.
fn best_in_stock(
  probes: [Probe],
  receptacles: [Receptacle],
  tips: [TipStyle],
  bill: Bill,
) -> Parts? {
  claim if result is some(parts) {
    probes.has(parts.probe)
      and receptacles.has(parts.receptacle)
      and holds(parts.receptacle, parts.probe)
      and are_left(parts.probe, parts.receptacle, bill)
  }

  claim if result is some(parts) {
    every probe in probes {
      every receptacle in receptacles {
        if holds(receptacle, probe) and are_left(probe, receptacle, bill) {
          not loses_to(parts, probe, receptacle, tips)
        }
      }
    }
  }

  claim if result is none {
    every probe in probes {
      every receptacle in receptacles {
        not holds(receptacle, probe) or not are_left(probe, receptacle, bill)
      }
    }
  }

  holders = receptacles.filter(
    receptacle => has_left(bill.receptacles, receptacle.number, receptacle.stock)
  )
  widest = widest_by_series(holders)
  available = probes.filter(
    probe => is_held(probe, widest) and has_left(bill.probes, probe.number, probe.stock)
  )
  probe = try available.min_by(each => probe_sort_key(each, tips))

  matching = holders.filter(
    receptacle => receptacle.series == probe.series and probe.barrel_diameter <= receptacle.diameter
  )
  receptacle = try matching.min_by(each => (each.footprint(), each.number[..]))
  Parts { probe, receptacle }
}

fn has_left(ordered: Map<Text, Int>, number: Str, stock: Size) -> Bool {
  (ordered.get(number) else 0) < stock
}

// The widest barrel comes first, since it lasts longest, and then the best style and the widest
// tip.
fn probe_sort_key(probe: Probe, tips: [TipStyle]) -> (Mm, Int, Mm, Str) {
  style = tips.find(probe.tip) else panic("only probes with a suitable tip are ranked")
  (-probe.barrel_diameter, style, -probe.tip_diameter, probe.number)
}
