// Adds spare probes to the bill, once every pad has its answer.

part of probe_catalog

// How many spares to order for each hundred probes of one part number.
pub type SparePercent = Int where 0 <= it <= 100

// How many of each probe in the bill are spares, by part number. One that has none is left out.
// This isn't a field, since a new field would break users' patterns that name them all.
pub fn Plan.spares(self) -> Map<Text, Int> uses nothing {
  claim every number: Text {
    lists_extra(result, @bill, number, @chosen.count(choice => choice.probe.number == number))
  }

  spares_beyond(@chosen.map(choice => choice.probe), @bill)
}

// The same, for a plan by nets.
pub fn NetPlan.spares(self) -> Map<Text, Int> uses nothing {
  claim every number: Text {
    lists_extra(result, @bill, number, @chosen.count(choice => choice.probe.number == number))
  }

  spares_beyond(@chosen.map(choice => choice.probe), @bill)
}

fn spares_beyond(chosen: [Probe], bill: Bill) -> Map<Text, Int> {
  claim every number: Text {
    lists_extra(result, bill, number, chosen.count(probe => probe.number == number))
  }

  var counts = Map<Text, Int>()
  for done, probe in chosen {
    invariant every number: Text {
      (counts.get(number) else 0) == chosen[..done].count(each => each.number == number)
    }

    counts.increment(probe.number)
  }

  var spares = Map<Text, Int>()
  for number, quantity in bill.probes {
    invariant every each: Text {
      if _rest.has(each) {
        not spares.has(each)
      } else {
        lists_extra(spares, bill, each, counts.get(each) else 0)
      }
    }

    count = counts.get(number) else 0
    if quantity > count { spares[number] = quantity - count }
  }

  spares
}

// Takes a bill of just the chosen parts. A probe that's running out gets only the spares that are
// left, since a bill is never more than the supplier has.
fn Inventory.add_spares(self, edit bill: Bill, percent: SparePercent) {
  proved require every probe in @probes { 0 <= probes_in(bill, probe.number) <= probe.stock }

  claim has_spares_due(bill, old bill, self, percent)

  counts = copy bill.probes
  for done, probe in @probes {
    invariant identical(bill.receptacles, (old bill).receptacles)
    invariant every each in @probes[..done] {
      is_due(probes_in(bill, each.number), probes_in(old bill, each.number), each.stock, percent)
    }

    invariant every number: Text {
      probes_in(bill, number) == probes_in(old bill, number)
        or @probes.any(each => each.number == number)
    }

    count = counts.get(probe.number) else continue
    bill.probes[probe.number] = min(count + (count * percent).ceil_div(100), probe.stock)
  }
}
