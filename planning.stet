// Plans a whole fixture, by sharing the stock out among its pads.

part of probe_catalog

// In these two, `index` is the pad's place in the list that was planned.
pub data Choice { index: Size, pad: Pad, probe: Probe, receptacle: Receptacle }
pub data Unserved { index: Size, pad: Pad, reason: Reason }

// Both lists are in the order of the pads.
pub data Plan { chosen: List<Choice> = [], unserved: List<Unserved> = [], bill: Bill = Bill {} }

// Chooses parts for the pads on one side of a board. It makes no queries, and reserves nothing.
pub fn Inventory.plan(self, pads: [Pad], spare_percent: SparePercent = 0) -> Plan uses nothing {
  // Spares change nothing but the bill. What's left for a pad is judged before they're taken out.
  spec bare = @plan_without_spares(pads)

  claim identical(result, Plan { ..bare, bill: result.bill })
  claim every a in result.chosen {
    every b in result.chosen {
      a.index == b.index or not overlap(a.receptacle, a.pad, b.receptacle, b.pad)
    }
  }

  claim every choice in result.chosen { choice.probe.tip_diameter < choice.pad.diameter }
  claim every choice in result.chosen { barrel_fits(choice, pads) }
  claim every choice in result.chosen { is_sound(choice, self, pads) }
  claim every choice in result.chosen { is_best(choice, self, pads, bare.bill) }
  claim every refusal in result.unserved { is_justified(refusal, self, pads, bare.bill) }
  claim every index in 0..pads.size { answers_for(result, index) == 1 }
  claim result.chosen.map(choice => choice.index).is_sorted()
  claim result.unserved.map(refusal => refusal.index).is_sorted()
  claim bill_lists(bare.bill, bare.chosen.map(choice => choice.parts()))
  claim has_spares_due(result.bill, bare.bill, self, spare_percent)
  claim every number: Text {
    probes_in(result.bill, number)
      == result.chosen.count(choice => choice.probe.number == number)
        + (result.spares().get(number) else 0)
  }

  claim is_in_stock(result.bill, self)

  var plan = @plan_without_spares(pads)
  @add_spares(edit plan.bill, spare_percent)
  plan
}

fn Inventory.plan_without_spares(self, pads: [Pad]) -> Plan {
  neighbors = List.filled_by(pads.size, index => nearest_neighbor(pads, index))
  order = @serving_order(pads, neighbors)

  var plan = Plan {}
  for done, index in order {
    invariant every choice in plan.chosen { is_sound(choice, self, pads) }
    invariant every choice in plan.chosen { is_best(choice, self, pads, plan.bill) }
    invariant every refusal in plan.unserved { is_justified(refusal, self, pads, plan.bill) }
    invariant every at in 0..pads.size {
      answers_for(plan, at) == order[..done].count(each => each == at)
    }

    invariant bill_lists(plan.bill, plan.chosen.map(choice => choice.parts()))
    invariant is_in_stock(plan.bill, self)

    @serve(edit plan, pads, index, neighbors[index])
  }

  plan.chosen.sort_by(choice => choice.index)
  plan.unserved.sort_by(refusal => refusal.index)
  prove every a in plan.chosen {
    every b in plan.chosen {
      a.index == b.index or not overlap(a.receptacle, a.pad, b.receptacle, b.pad)
    }
  } by {
    sound_choices_are_apart(a, b, self, pads)
  }

  plan
}

// Adds one pad's parts or its reason to the plan.
fn Inventory.serve(self, edit plan: Plan, pads: [Pad], index: Size, neighbor: Neighbor?) {
  require index < pads.size

  pad = pads[index]
  Parts { probe, receptacle } = choose(self, pad, neighbor, plan.bill) catch reason {
    plan.unserved.push(Unserved { index, pad, reason })
    return
  }

  plan.bill.probes.increment(probe.number)
  plan.bill.receptacles.increment(receptacle.number)
  plan.chosen.push(Choice { index, pad, probe, receptacle })
}

// Pads with the fewest options go first, so that others are less likely to use up their probes.
fn Inventory.serving_order(self, pads: [Pad], neighbors: [Neighbor?]) -> List<Int> {
  require neighbors.size == pads.size

  claim every index in result { 0 <= index < pads.size }
  claim every index in 0..pads.size { result.count(each => each == index) == 1 }

  // Pads with equally many options stay in the order given.
  claim every later, b in result {
    every a in result[..later] {
      (options_for(self, pads[a], neighbors[a]), a) < (options_for(self, pads[b], neighbors[b]), b)
    }
  }

  options = List.filled_by(pads.size, index => @option_count(pads[index], neighbors[index]))
  List.filled_by(pads.size, index => index).sorted_by(index => options[index])
}

// How many probes could serve the pad, if no other pad took any.
fn Inventory.option_count(self, pad: Pad, neighbor: Neighbor?) -> Int {
  claim result == options_for(self, pad, neighbor)

  tips = suitable_tips(pad.finish)
  holders =
    @receptacles.filter(receptacle => receptacle.stock > 0 and receptacle.fits_beside(neighbor))
  widest = widest_by_series(holders)
  @probes.count(
    probe => probe.stock > 0
      and tips.has(probe.tip)
      and probe.tip_diameter < pad.diameter
      and is_held(probe, widest)
  )
}
