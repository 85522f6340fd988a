// Uses the fakes as another program's tests would.

import probe_catalog { BoardNet, Catalog, Limits }
import random
import sim
import ../helpers { row }

with probe_catalog

test "the usual fake serves every pad" {
  expect probe_catalog.plan_fixture(row(50, pitch: 2.54)).bill.receptacles
    == Map.of_pairs([("R100", 50)])
}

test "a catalog that's out of stock serves none"
    with Catalog = probe_catalog.out_of_stock_catalog() {
  plan = probe_catalog.plan_fixture(row(2, pitch: 2.54))
  expect plan.unserved.map(refusal => refusal.reason) == [:out_of_stock, :out_of_stock]
}

test "a catalog can run out partway through a board"
    with Catalog = probe_catalog.out_of_stock_catalog(left: 2) {
  plan = probe_catalog.plan_fixture(row(8, pitch: 2.54))
  expect plan.chosen.size == 6 and plan.unserved.size == 2
}

test "a part can sell out between two plans" with Catalog = probe_catalog.FakeCatalog {} {
  expect probe_catalog.plan_fixture(row(1)).chosen[0].probe.number == "P100-dome"
  Catalog.sell_out(each("P100-dome", "R100"))
  expect probe_catalog.plan_fixture(row(1)).chosen[0].probe.number == "P75-dome"
}

test "a throttling catalog only delays the plan"
    with Catalog = probe_catalog.throttling_catalog(2, 10s) {
  expect probe_catalog.plan_fixture(row(3, pitch: 2.54)).chosen.size == 3
  expect Catalog.throttled == 1
}

test "a plan keeps to its caller's max_pages" {
  expect probe_catalog.plan_fixture(row(1), Limits { max_pages: 3 }) succeeds
  expect probe_catalog.plan_fixture(row(1), Limits { max_pages: 2 }) fails :too_many_pages
  expect Catalog.queries.size == 4 + 2
}

test "a plan keeps to its caller's max_attempts" {
  max_attempts = each(1, 2, 7)
  for _ in 0..max_attempts { Catalog.probes.answer_next(:ok(:unavailable("down"))) }
  limits = Limits { max_attempts }
  expect probe_catalog.plan_fixture(row(1), limits) fails :unavailable("down")
  expect Catalog.probes.calls.size == max_attempts
}

test "a plan keeps to its caller's max_wait"
    with Catalog = probe_catalog.throttling_catalog(3, 1m) {
  expect probe_catalog.plan_fixture(row(1), Limits { max_wait: 50s }) fails :throttled
  expect Catalog.queries.size == 4
}

test "a plan by nets reads the catalog once, and waits out throttling"
    with Catalog = probe_catalog.throttling_catalog(2, 10s) {
  nets = [BoardNet { name: "GND", pads: row(3, pitch: 2.54), wanted: 2 }]
  plan = probe_catalog.plan_fixture_by_nets(nets)
  expect plan == probe_catalog.sample_inventory().plan_by_nets(nets) and plan.chosen.size == 2
  expect Catalog.throttled == 1 and Catalog.queries.size == 4 + 1
}

test "a plan by nets fails if the catalog can't be read in full" {
  nets = [BoardNet { name: "GND", pads: row(1) }]
  expect probe_catalog.plan_fixture_by_nets(nets, Limits { max_pages: 2 }) fails :too_many_pages

  Catalog.receptacles.answer_next(:ok(:refused("wrong key")))
  expect probe_catalog.plan_fixture_by_nets(nets) fails :refused("wrong key")
}

test "a throttling catalog answers a client that keeps to a high rate exactly"
    with Catalog = probe_catalog.throttling_catalog(100, 1s) {
  sim.set_max_delay(0ms)
  for _ in 0..500 {
    _ = Catalog.probes(none)
    sim.sleep(10ms)
  }

  expect Catalog.most_queries_in(1s) == 100 and Catalog.throttled == 0
}

test "a throttling catalog throttles just the queries beyond its limit, for just long enough" (
  limit: u8,
  seed: u32,
) {
  sim.set_max_delay(0ms)
  per = (Int(limit) + 1) * 1ms
  var rng = random.new(seed), answered = List<MonotonicTime>()
  with Catalog = probe_catalog.throttling_catalog(u16(limit) + 1, per) {
    for _ in 0..400 {
      now = Clock.monotonic()
      recent = answered.filter(time => now < time + per)
      reply = Catalog.probes(none)
      if recent.size <= limit {
        expect reply is :ok(:page(_))
        answered.push(now)
      } else {
        expect reply == :ok(:throttled(recent[0] + per - now))
      }

      sim.sleep(rng.below(3) * 1ms)
    }
  }
}
