import ./helpers { gold_pad, net_at, probed, short_nets, unprobed }

fn plan_of(nets: [BoardNet]) -> NetPlan { sample_inventory().plan_by_nets(nets) }

test "no nets need no parts" { expect plan_of([]) == NetPlan {} }

test "a pad that isn't probed takes no room" {
  plan = plan_of([net_at("A", [0, 1.1])])
  expect probed(plan) == ["A0 P100-dome"] and unprobed(plan) == ["A1 not_needed"]
  expect plan.short.is_empty()
  expect plan.bill.probes == Map.of_pairs([("P100-dome", 1)])
  expect plan.bill.receptacles == Map.of_pairs([("R100", 1)])
}

test "probed pads change to slimmer parts to make room" {
  plan = plan_of([net_at("A", [0]), net_at("B", [1.27]), net_at("C", [3.175])])
  expect probed(plan) == ["A0 P50-dome", "B0 P50-dome", "C0 P75-dome"] and plan.short.is_empty()
}

test "a net takes the pad that would get the widest barrel" {
  pads = [gold_pad(1.27), gold_pad(10, 0.8), gold_pad(20)]
  plan = plan_of([net_at("A", [0]), BoardNet { name: "B", pads }])
  expect probed(plan) == ["A0 P100-dome", "B2 P100-dome"]
  expect unprobed(plan) == ["B0 not_needed", "B1 not_needed"]
}

test "of two nets that are too close, the first gets the probe, unless the other has priority" {
  plan = plan_of([net_at("A", [0]), net_at("B", [1.1])])
  expect probed(plan) == ["A0 P100-dome"] and unprobed(plan) == ["B0 too_close A0 1.1"]
  expect short_nets(plan) == ["B 0 of 1"]

  (low, high) = each((0, 1), (-1, 0), (Int.min_value(), Int.max_value()))
  turned = plan_of([net_at("A", [0], priority: low), net_at("B", [1.1], priority: high)])
  expect probed(turned) == ["B0 P100-dome"] and unprobed(turned) == ["A0 too_close B0 1.1"]
  expect short_nets(turned) == ["A 0 of 1"]
}

test "the net with the fewest spare pads goes first, and a pad that can't be served isn't spare" {
  padded = BoardNet { name: "B", pads: [gold_pad(1.1), gold_pad(10, 0.4)] }
  expect short_nets(plan_of([padded, net_at("A", [0])])) == ["A 0 of 1"]

  greedy = net_at("B", [1.1], wanted: each(2, Int.max_value()))
  expect probed(plan_of([net_at("A", [0]), greedy])) == ["B0 P100-dome"]
}

test "a short net keeps what it got, and each of its other pads has a reason" {
  pads = [gold_pad(0), gold_pad(10, 0.4), gold_pad(0)]
  plan = plan_of([BoardNet { name: "A", pads, wanted: 3 }, net_at("B", [])])
  expect probed(plan) == ["A0 P100-dome"]
  expect unprobed(plan) == ["A1 pad_too_small 0.4", "A2 too_close A0 0"]
  expect short_nets(plan) == ["A 1 of 3", "B 0 of 1"]
}

test "scarce stock goes to the earlier nets in the order" {
  nets = [net_at("A", [0]), net_at("B", [10]), net_at("C", [20]), net_at("D", [30], priority: 1)]
  plan = sample_inventory(stock: 1).plan_by_nets(nets)
  expect probed(plan) == ["A0 P75-dome", "B0 P50-dome", "D0 P100-dome"]
  expect unprobed(plan) == ["C0 out_of_stock"] and short_nets(plan) == ["C 0 of 1"]
}

test "a probe that needs slimmer parts takes them from a later net, which gets its wide ones" {
  nets = [net_at("A", [0]), net_at("B", [10]), net_at("C", [1.905])]
  expect probed(sample_inventory(stock: 1).plan_by_nets(nets))
    == ["A0 P75-dome", "B0 P100-dome", "C0 P50-dome"]
}

test "a pad is refused if its neighbor has no slimmer parts left" {
  plan = sample_inventory(stock: 1).plan_by_nets([net_at("A", [0]), net_at("B", [1.27])])
  expect probed(plan) == ["A0 P100-dome"] and unprobed(plan) == ["B0 out_of_stock"]
}
