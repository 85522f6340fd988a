import ./helpers { net_at, pad_at, probed, short_nets, unprobed }

// The first pad of each of these nets.
fn first_pads(nets: [Size]) -> List<PadId> { nets.map(net => PadId { net, index: 0 }) }

test "parts go out in the order picked, and are listed in the order given" {
  nets = [net_at("A", [0, 1.1]), net_at("B", [10]), net_at("none", [], wanted: 2)]
  plan = sample_inventory(stock: 1).plan_probing(nets, first_pads([1, 0]))
  expect probed(plan) == ["A0 P75-dome", "B0 P100-dome"]
  expect plan.unserved
    == [Unprobed { id: PadId { net: 0, index: 1 }, pad: pad_at(1.1), reason: :not_needed }]
  expect plan.short == [ShortNet { net: 2, name: "none", wanted: 2, got: 0 }]
  expect plan.bill.receptacles == Map.of_pairs([("R100", 1), ("R75", 1)])
}

test "what the catalog lacks comes before too_close, and not_needed before both" {
  sample = sample_inventory()
  domes = Inventory(sample.probes.filter(probe => probe.tip == :dome), sample.receptacles[..1])
  pads = [pad_at(0), pad_at(1, finish: :hasl), pad_at(1, 0.3), pad_at(1, 0.5)]
  plan = domes.plan_probing([BoardNet { name: "A", pads, wanted: 2 }], first_pads([0]))
  expect unprobed(plan) == ["A1 no_suitable_tip", "A2 pad_too_small 0.4", "A3 no_receptacle"]
  expect short_nets(plan) == ["A 1 of 2"]

  served = domes.plan_probing([BoardNet { name: "A", pads }], first_pads([0]))
  expect unprobed(served) == ["A1 not_needed", "A2 not_needed", "A3 not_needed"]
}

test "too_close names the nearest probe that's in the way, and of equals the first given" {
  nets = [net_at("A", [2.2]), net_at("B", [0]), net_at("C", [1.1, 1.0999])]
  plan = sample_inventory().plan_probing(nets, first_pads([1, 0]))
  expect unprobed(plan) == ["C0 too_close A0 1.1", "C1 too_close B0 1.0999"]
}

test "a pad is too close if either it or the probed pad has no parts that fit" {
  // Solder only has the widest series here, so it needs 2.54 mm.
  sample = sample_inventory()
  probes = sample.probes.filter(probe => probe.tip == :dome or probe.series == "100")
  solder = BoardNet { name: "B", pads: [pad_at(4, finish: :hasl)] }
  nets = [net_at("A", [0]), solder, net_at("C", [1.5])]

  // A is nearer to C than B is, but isn't in its way.
  inventory = Inventory(probes, sample.receptacles)
  expect unprobed(inventory.plan_probing(nets, first_pads([0, 1]))) == ["C0 too_close B0 2.5"]
  expect unprobed(inventory.plan_probing(nets, first_pads([0, 2]))) == ["B0 too_close C0 2.5"]
}

test "a pad whose listed parts fit, but are sold out, isn't too close" {
  sample = sample_inventory()
  receptacles = sample.receptacles[..2] + [Receptacle { ..sample.receptacles[2], stock: 0 }]
  nets = [net_at("A", [0]), net_at("B", [1.27, 1.2699])]
  expect unprobed(Inventory(sample.probes, receptacles).plan_probing(nets, first_pads([0])))
    == ["B0 out_of_stock", "B1 too_close A0 1.2699"]
}
