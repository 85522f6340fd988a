// Adds spare probes to the bill, once every pad has its answer.

part of probe_catalog

// How many spares to order for each hundred probes of one part number.
pub type SparePercent = Int where 0 <= it <= 100

// How many of each probe in the bill are spares, by part number. One that has none is left out.
// This isn't a field, since a new field would break users' patterns that name them all.
pub fn Plan.spares(self) -> Map<Text, Int> uses nothing {
  spares_beyond(@chosen.map(choice => choice.probe), @bill)
}

// The same, for a plan by nets.
pub fn NetPlan.spares(self) -> Map<Text, Int> uses nothing {
  spares_beyond(@chosen.map(choice => choice.probe), @bill)
}

fn spares_beyond(chosen: [Probe], bill: Bill) -> Map<Text, Int> {
  var counts = Map<Text, Int>()
  for probe in chosen { counts.increment(probe.number) }

  var spares = Map<Text, Int>()
  for number, quantity in bill.probes {
    count = counts.get(number) else 0
    if quantity > count { spares[number] = quantity - count }
  }

  spares
}

// Takes a bill of just the chosen parts. A probe that's running out gets only the spares that are
// left, since a bill is never more than the supplier has.
fn Inventory.with_spares(self, bill: Bill, percent: SparePercent) -> Bill {
  var order = bill
  for probe in @probes {
    count = bill.probes.get(probe.number) else continue
    order.probes[probe.number] = min(count + (count * percent).ceil_div(100), probe.stock)
  }

  order
}
