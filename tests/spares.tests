// Asks for spares as another program would.

import probe_catalog { Bill, Catalog, NetPlan, Pad, Plan, SparePercent }
import sim
import tasks
import ../helpers { net_at, pad_at, row, short_nets, unprobed }

with probe_catalog

// The plan straight from the catalog, which has to be the one from its inventory too.
fn plan_of(pads: [Pad], spare_percent: SparePercent) -> Plan {
  plan = probe_catalog.plan_fixture(pads, spare_percent: spare_percent)
  expect plan == probe_catalog.sample_inventory().plan(pads, spare_percent)
  plan
}

test "spares are a percentage of the probes chosen, rounded up, and receptacles get none" {
  (pads, percent, quantity, spare) = each((10, 10, 11, 1), (11, 10, 13, 2), (100, 7, 107, 7))
  plan = plan_of(row(pads), percent)
  expect plan.bill.probes == Map.of_pairs([("P100-dome", quantity)])
  expect plan.spares() == Map.of_pairs([("P100-dome", spare)])
  expect plan.bill.receptacles == Map.of_pairs([("R100", pads)])
}

test "there are no spares at 0%, which is the default" {
  plan = plan_of(row(100), 0)
  expect plan.bill.probes == Map.of_pairs([("P100-dome", 100)]) and plan.spares().is_empty()
  expect plan.bill.receptacles == Map.of_pairs([("R100", 100)])
  expect probe_catalog.plan_fixture(row(100)) == plan
  expect probe_catalog.sample_inventory().plan(row(100)) == plan
}

test "each size of probe is rounded by itself" {
  (percent, slim, spare) = each((1, 3, 1), (100, 4, 2))
  plan = plan_of([pad_at(0), pad_at(1.27), pad_at(10)], percent)
  expect plan.bill.probes == Map.of_pairs([("P50-dome", slim), ("P100-dome", 2)])
  expect plan.spares() == Map.of_pairs([("P50-dome", spare), ("P100-dome", 1)])
  expect plan.bill.receptacles == Map.of_pairs([("R50", 2), ("R100", 1)])
}

test "each tip of a series is rounded by itself" {
  plan = plan_of([pad_at(0), pad_at(10, finish: :hasl)], 50)
  expect plan.bill.probes == Map.of_pairs([("P100-dome", 2), ("P100-crown", 2)])
  expect plan.spares() == Map.of_pairs([("P100-dome", 1), ("P100-crown", 1)])
  expect plan.bill.receptacles == Map.of_pairs([("R100", 2)])
}

test "pads that get no probe get no spares" {
  plan = plan_of([pad_at(0), pad_at(1.1)], 50)
  expect plan.unserved.count(refusal => refusal.reason is :too_close(_)) == 2
  expect plan.bill == Bill {} and plan.spares().is_empty()
}

test "a probe that's running out gets only the spares that are left" {
  (stock, quantity, spare) = each((11, 11, 1), (14, 14, 4), (15, 15, 5), (16, 15, 5))
  plan = probe_catalog.sample_inventory(stock).plan(row(10), 50)
  expect plan.bill.probes == Map.of_pairs([("P100-dome", quantity)])
  expect plan.spares() == Map.of_pairs([("P100-dome", spare)])
}

test "a probe that the pads use up has no spares, and no pad gives one up" {
  inventory = probe_catalog.sample_inventory(stock: 3)
  plan = inventory.plan(row(4), 100)
  expect plan.chosen == inventory.plan(row(4)).chosen
  expect plan.bill.probes == Map.of_pairs([("P100-dome", 3), ("P75-dome", 2)])
  expect plan.spares() == Map.of_pairs([("P75-dome", 1)])
}

test "a plan by nets has spares for the probes that it places" {
  nets = [net_at("A", [0, 1.1]), net_at("B", [10, 20], wanted: 3)]
  plan = probe_catalog.plan_fixture_by_nets(nets, spare_percent: 50)
  expect plan.bill.probes == Map.of_pairs([("P100-dome", 5)])
  expect plan.spares() == Map.of_pairs([("P100-dome", 2)])
  expect plan.bill.receptacles == Map.of_pairs([("R100", 3)])
  expect unprobed(plan) == ["A1 not_needed"] and short_nets(plan) == ["B 2 of 3"]

  expect probe_catalog.sample_inventory().plan_by_nets(nets, 50) == plan
  expect probe_catalog.plan_fixture_by_nets(nets).spares().is_empty()
}

test "a percentage below 0 or above 100 is refused before the catalog is read" {
  percent: Int = each(-1, 101)
  expect SparePercent.of(percent) is none

  sim.allow_panics(4)
  expect tasks.isolated(
    () => probe_catalog.plan_fixture(row(1), spare_percent: percent)
  ) fails tasks.StopReport { .. }
  expect tasks.isolated(
    () => probe_catalog.sample_inventory().plan(row(1), percent)
  ) fails tasks.StopReport { .. }

  nets = [net_at("A", [0])]
  expect tasks.isolated(
    () => probe_catalog.plan_fixture_by_nets(nets, spare_percent: percent)
  ) fails tasks.StopReport { .. }
  expect tasks.isolated(
    () => probe_catalog.sample_inventory().plan_by_nets(nets, percent)
  ) fails tasks.StopReport { .. }

  expect Catalog.queries.is_empty()
}

test "a pattern that names each field of a plan and its bill still builds" {
  Plan { chosen, unserved, bill: Bill { probes, receptacles } } = probe_catalog.plan_fixture(row(1))
  expect (chosen.size, unserved.size, probes.size, receptacles.size) == (1, 0, 1, 1)

  expect probe_catalog.plan_fixture_by_nets([net_at("A", [0])])
    is NetPlan { chosen: [_], unserved: [], bill: _, short: [] }
}
