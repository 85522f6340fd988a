import ./helpers { net_at, pad_at, probed, short_nets, unprobed }

fn plan_of(nets: [BoardNet]) -> NetPlan { sample_inventory().plan_by_nets(nets) }

test "no nets need no parts" { expect plan_of([]) == NetPlan {} }

test "a pad that isn't probed takes no room" {
  plan = plan_of([net_at("A", [0, 1.1])])
  expect probed(plan) == ["A0 P100-dome"] and unprobed(plan) == ["A1 not_needed"]
  expect plan.short.is_empty()
  expect plan.bill.probes == Map.of_pairs([("P100-dome", 1)])
  expect plan.bill.receptacles == Map.of_pairs([("R100", 1)])
}

test "probed pads change to slimmer parts to make room" {
  plan = plan_of([net_at("A", [0]), net_at("B", [1.27]), net_at("C", [3.175])])
  expect probed(plan) == ["A0 P50-dome", "B0 P50-dome", "C0 P75-dome"] and plan.short.is_empty()
}

test "a probe takes a pad's room right up to the widest pitch, on either side" {
  lone = [net_at("C", [-100]), net_at("D", [100]), net_at("E", [200]), net_at("F", [300])]
  (x, picked): (Coordinate, Str) =
    each((2.5399, "B1"), (-2.5399, "B1"), (2.54, "B0"), (-2.54, "B0"))
  plan = plan_of([net_at("A", [0], priority: 1), net_at("B", [x, 50])] + lone)
  expect probed(plan)[1] == "{picked} P100-dome"
}

test "a net takes the pad that would get the widest barrel" {
  pads = [pad_at(1.27), pad_at(10, 0.8), pad_at(20)]
  plan = plan_of([net_at("A", [0]), BoardNet { name: "B", pads }])
  expect probed(plan) == ["A0 P100-dome", "B2 P100-dome"]
  expect unprobed(plan) == ["B0 not_needed", "B1 not_needed"]
}

test "of two nets that are too close, the first gets the probe, unless the other has priority" {
  plan = plan_of([net_at("A", [0]), net_at("B", [1.1])])
  expect probed(plan) == ["A0 P100-dome"] and unprobed(plan) == ["B0 too_close A0 1.1"]
  expect short_nets(plan) == ["B 0 of 1"]

  (low, high) = each((0, 1), (-1, 0), (Int.min_value(), Int.max_value()))
  turned = plan_of([net_at("A", [0], priority: low), net_at("B", [1.1], priority: high)])
  expect probed(turned) == ["B0 P100-dome"] and unprobed(turned) == ["A0 too_close B0 1.1"]
  expect short_nets(turned) == ["A 0 of 1"]
}

test "the net with the fewest spare pads goes first, and a pad that can't be served isn't spare" {
  padded = BoardNet { name: "B", pads: [pad_at(1.1), pad_at(10, 0.4)] }
  expect short_nets(plan_of([padded, net_at("A", [0])])) == ["A 0 of 1"]

  greedy = net_at("B", [1.1], wanted: each(2, Int.max_value()))
  expect probed(plan_of([net_at("A", [0]), greedy])) == ["B0 P100-dome"]
}

test "a short net keeps what it got, and each of its other pads has a reason" {
  pads = [pad_at(0), pad_at(10, 0.4), pad_at(0)]
  plan = plan_of([BoardNet { name: "A", pads, wanted: 3 }, net_at("B", [])])
  expect probed(plan) == ["A0 P100-dome"]
  expect unprobed(plan) == ["A1 pad_too_small 0.4", "A2 too_close A0 0"]
  expect short_nets(plan) == ["A 1 of 3", "B 0 of 1"]
}

test "scarce stock goes to the earlier nets in the order" {
  nets = [net_at("A", [0]), net_at("B", [10]), net_at("C", [20]), net_at("D", [30], priority: 1)]
  plan = sample_inventory(stock: 1).plan_by_nets(nets)
  expect probed(plan) == ["A0 P75-dome", "B0 P50-dome", "D0 P100-dome"]
  expect unprobed(plan) == ["C0 out_of_stock"] and short_nets(plan) == ["C 0 of 1"]
}

test "a probe that needs slimmer parts takes them from a later net, which gets its wide ones" {
  nets = [net_at("A", [0]), net_at("B", [10]), net_at("C", [1.905])]
  expect probed(sample_inventory(stock: 1).plan_by_nets(nets))
    == ["A0 P75-dome", "B0 P100-dome", "C0 P50-dome"]
}

test "a pad is refused if its neighbor has no slimmer parts left" {
  plan = sample_inventory(stock: 1).plan_by_nets([net_at("A", [0]), net_at("B", [1.27])])
  expect probed(plan) == ["A0 P100-dome"] and unprobed(plan) == ["B0 out_of_stock"]
}

test "a probe moves aside for a later net, unless its net has no other open pad" {
  plan = plan_of([net_at("A", [0, 10], priority: 1), net_at("B", [1.1])])
  expect probed(plan) == ["A1 P100-dome", "B0 P100-dome"] and unprobed(plan) == ["A0 not_needed"]

  full = plan_of([net_at("A", [0, 10], wanted: 2, priority: 1), net_at("B", [1.1])])
  expect probed(full) == ["A0 P100-dome", "A1 P100-dome"]
  expect unprobed(full) == ["B0 too_close A0 1.1"] and short_nets(full) == ["B 0 of 1"]
}

// Fifty lone nets go first, then A with these pads, and then B, which is too close to a pad at 0.
fn busy_board(xs: [Coordinate]) -> List<BoardNet> {
  List.filled_by(50, at => net_at("N{at}", [Mm.units((100 + 10 * at) * 10_000)], priority: 102))
    + [net_at("B", [1.1], priority: 100), net_at("A", xs, priority: 101)]
}

test "a probe moves aside after many others have been placed" {
  plan = plan_of(busy_board([0, 10]))
  expect plan.chosen[50..].map(choice => choice.pad.x) == [1.1, 10] and plan.short.is_empty()
  expect plan.unserved
    == [Unprobed { id: PadId { net: 51, index: 0 }, pad: pad_at(0), reason: :not_needed }]
  expect plan.bill.probes == Map.of_pairs([("P100-dome", 52)])
  expect plan.bill.receptacles == Map.of_pairs([("R100", 52)])
}

test "a higher priority still wins after many probes have been placed" {
  plan = plan_of(busy_board([0]))
  winner = PadId { net: 51, index: 0 }
  expect plan.chosen[50..].map(choice => choice.id) == [winner] and short_nets(plan) == ["B 0 of 1"]
  expect plan.unserved.map(refusal => refusal.reason)
    == [:too_close(NetNeighbor { id: winner, pitch: 1.1 })]
}

test "a probe moves aside for its own net" {
  plan = plan_of([net_at("A", [1.1, 0, 2.2], wanted: 2)])
  expect probed(plan) == ["A1 P75-dome", "A2 P75-dome"] and unprobed(plan) == ["A0 not_needed"]
}

test "an open pad comes before a move, and a probe moves to its widest barrel" {
  first = net_at("A", [0, 2.5, 10], priority: 1)
  expect probed(plan_of([first, net_at("B", [1.1, -1.27])])) == ["A0 P50-dome", "B1 P50-dome"]
  expect probed(plan_of([first, net_at("B", [1.1])])) == ["A2 P100-dome", "B0 P100-dome"]
}

// Its other pad is narrow, so it takes the one at 2 mm even beside a probe at 0.
fn net_at_two(priority: Int) -> BoardNet {
  BoardNet { name: "B", pads: [pad_at(2), pad_at(20, 0.8)], priority }
}

test "two probes don't move for one pad" {
  nets = [net_at("A", [0, 10], priority: 1), net_at_two(priority: 1), net_at("C", [1])]
  expect short_nets(plan_of(nets)) == ["C 0 of 1"]
}

test "an earlier net gets the room that a later net's move frees, before any other net" {
  // C is between A and B. D moves A away, and C then moves B before E can take B's other pad.
  plan = plan_of([
    net_at("A", [0, 10], priority: 4),
    net_at_two(priority: 3),
    net_at("C", [1], priority: 2),
    net_at("D", [-1], priority: 1),
    net_at("E", [20.5]),
  ])

  expect probed(plan) == ["A1 P100-dome", "B1 P75-dome", "C0 P75-dome", "D0 P75-dome"]
}

test "a lower net can keep a net from gaining by another's move, but leaves it what it had" {
  higher = [
    net_at("A", [0, 10], priority: 4),
    net_at_two(priority: 3),
    net_at("C", [1], priority: 2),
  ]
  mover = net_at("D", [-1])
  expect short_nets(plan_of(higher)) == ["C 0 of 1"]
  expect short_nets(plan_of(higher + [mover])) == []
  expect short_nets(plan_of(higher + [mover, net_at("E", [10.5], priority: 1)]))
    == ["C 0 of 1", "D 0 of 1"]
}

test "a move that the stock doesn't allow changes nothing" {
  // B and A's second pad would both need the only R50.
  nets = [net_at("A", [0, 2.4], priority: 1), net_at("B", [1.1]), net_at("C", [-10])]
  plan = sample_inventory(stock: 1).plan_by_nets(nets)
  expect probed(plan) == ["A0 P100-dome", "C0 P75-dome"]
  expect unprobed(plan) == ["A1 not_needed", "B0 too_close A0 1.1"]
}

test "a probe doesn't move for a pad that only sold-out parts would fit beside it" {
  sample = sample_inventory()
  receptacles = sample.receptacles[..2] + [Receptacle { ..sample.receptacles[2], stock: 0 }]
  nets = [net_at("A", [0, 10], priority: 1), net_at("B", [1.27])]
  plan = Inventory(sample.probes, receptacles).plan_by_nets(nets)
  expect probed(plan) == ["A0 P100-dome"] and unprobed(plan) == ["A1 not_needed", "B0 out_of_stock"]
}

test "a late probe takes leftover parts, if the nets' order would leave another pad without" {
  // There's one crown, which both C's tin and D's solder would take. C is between A and B, so it
  // only gets room once D has moved A away.
  sample = sample_inventory()
  crown = Probe { ..sample.probes[1], stock: 1 }
  inventory = Inventory([sample.probes[0], crown], sample.receptacles)
  tin = pad_at(2, finish: :immersion_tin)
  solder = pad_at(-2, finish: :hasl)
  plan = inventory.plan_by_nets([
    net_at("A", [0, 10], priority: 2),
    net_at("B", [4, 20], priority: 2),
    BoardNet { name: "C", pads: [tin], priority: 1 },
    BoardNet { name: "D", pads: [solder] },
  ])

  expect probed(plan) == ["A1 P100-dome", "B1 P100-dome", "C0 P100-dome", "D0 P100-crown"]
}
