// Pins some answers at the edges of the rules, as another program sees them.

import grants
import probe_catalog {
  BoardNet, Bill, Catalog, HttpCatalog, Inventory, Limits, Neighbor, Page, Receptacle,
}
import web
import ../helpers { net_at, pad_at, probed, unprobed }

with probe_catalog

test "a diagonal pitch is exact, and is reported rounded down" {
  first = net_at("A", [0])
  fitting = BoardNet { name: "B", pads: [pad_at(0.8981, y: 0.8981)] }
  both = probe_catalog.plan_fixture_by_nets([first, fitting])
  expect probed(both) == ["A0 P50-dome", "B0 P50-dome"]
  expect both.chosen.map(choice => choice.receptacle.number) == ["R50", "R50"]

  closer = BoardNet { name: "B", pads: [pad_at(0.898, y: 0.898)] }
  one = probe_catalog.plan_fixture_by_nets([first, closer])
  expect probed(one) == ["A0 P100-dome"] and one.chosen[0].receptacle.number == "R100"
  expect unprobed(one) == ["B0 too_close A0 1.2699"] and one.short.map(net => net.name) == ["B"]
}

test "a pad that can't be probed crowds its neighbor by pads, and not by nets" {
  pads = [pad_at(0, 0.3), pad_at(1)]
  by_pads = probe_catalog.plan_fixture(pads)
  expect by_pads.unserved.map(refusal => refusal.reason)
    == [:pad_too_small(0.4), :too_close(Neighbor { index: 0, pitch: 1 })]
  expect by_pads.bill == Bill {}

  by_nets = probe_catalog.plan_fixture_by_nets(pads.map(pad => BoardNet { name: "N", pads: [pad] }))
  expect unprobed(by_nets) == ["A0 pad_too_small 0.4"]
  expect probed(by_nets) == ["B0 P100-dome"] and by_nets.chosen[0].receptacle.number == "R100"
}

test "a part that's listed again on a later page counts as that listing" {
  listed = probe_catalog.sample_inventory().receptacles
  (again, reason): (Receptacle, probe_catalog.Reason) = each(
    (Receptacle { ..listed[2], stock: 0 }, :out_of_stock),
    (Receptacle { ..listed[2], series: "39" }, :no_receptacle),
  )

  Catalog.receptacles.answer_next(:ok(:page(Page { items: listed, next: "more" })))
  Catalog.receptacles.answer_next(:ok(:page(Page { items: [again] })))
  plan = probe_catalog.plan_fixture([pad_at(0, 0.5)])
  expect plan.unserved.map(refusal => refusal.reason) == [reason]
}

test "pads with equally many probes take the slimmest receptacles in the order given" {
  sample = probe_catalog.sample_inventory()
  slim = sample.receptacles[2]
  inventory = Inventory(sample.probes.filter(probe => probe.number == "P50-dome"), [
    Receptacle { ..slim, stock: 2 },
    Receptacle { ..slim, number: "R50W", diameter: 1.7 },
  ])

  roomy_first = inventory.plan([pad_at(20), pad_at(30), pad_at(0), pad_at(1.27)])
  expect roomy_first.chosen.map(choice => "{choice.index} {choice.receptacle.number}")
    == ["0 R50", "1 R50"]
  expect roomy_first.unserved.map(refusal => refusal.reason) == [:out_of_stock, :out_of_stock]

  crowded_first = inventory.plan([pad_at(0), pad_at(1.27), pad_at(20), pad_at(30)])
  expect crowded_first.chosen.map(choice => choice.receptacle.number)
    == ["R50", "R50", "R50W", "R50W"]
}

test "a net's probes come before any spares"
    with Catalog = probe_catalog.out_of_stock_catalog(left: 3) {
  nets = [net_at("A", [0, 10, 20, 30], wanted: 4)]
  plan = probe_catalog.plan_fixture_by_nets(nets, spare_percent: 100)
  expect plan.bill.probes == Map.of_pairs([("P100-dome", 3), ("P75-dome", 2)])
  expect plan.bill.receptacles == Map.of_pairs([("R100", 3), ("R75", 1)])
  expect plan.spares() == Map.of_pairs([("P75-dome", 1)]) and plan.short.is_empty()
}

test "a read over HTTP that can't go on fails at once, and says why"
    with grants.Site = grants.FakeSite {}, Catalog = HttpCatalog {} {
  (reply, limits, text): (web.SendResult, Limits, Str) = each(
    (web.reply(401), Limits {}, "the catalog can't be read: status 401"),
    (web.reply(503), Limits { max_attempts: 1 }, "the catalog is unavailable: status 503"),
    (
      :truncated(429, :ended_early),
      Limits { max_wait: 10s },
      "the catalog's rate limit needs more time or tries (see max_wait and max_attempts)",
    ),
  )

  grants.Site.replies = [reply]
  start = Clock.monotonic()
  _ = probe_catalog.read_inventory(limits) catch problem {
    expect "{problem}" == text and (problem == :throttled) == (reply.status() == 429)
    expect grants.Site.sent.size == 1 and Clock.monotonic() - start < 1s
    return
  }

  panic("the read can't succeed")
}
