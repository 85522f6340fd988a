// README.md's examples of planning by nets, and of spares.

import probe_catalog { BoardNet, Coordinate, Pad }

fn pad(name: Str, x: Coordinate) -> Pad { Pad { name, x, y: 0, diameter: 1, finish: :enig } }

test "a probe moves aside for another net" with probe_catalog {
  // By default, a net wants one probe and has priority 0.
  nets = [
    BoardNet { name: "RESET", pads: [pad("TP1", 0), pad("TP2", 10)], priority: 1 },
    BoardNet { name: "SWDIO", pads: [pad("TP3", 1.1)] },
    BoardNet { name: "GND", pads: [pad("TP4", 20), pad("TP5", 21)], wanted: 2 },
  ]

  plan = probe_catalog.plan_fixture_by_nets(nets)
  expect plan.chosen.map(choice => "{nets[choice.id.net].name} at {choice.pad.name}")
    == ["RESET at TP2", "SWDIO at TP3", "GND at TP4"]
  expect plan.unserved[0].pad.name == "TP1" and plan.unserved[0].reason == :not_needed
  expect plan.unserved[1].reason is :too_close(near) and near.pitch == 1
  expect plan.short.map(net => "{net.name} has {net.got} of {net.wanted}") == ["GND has 1 of 2"]
  expect plan.bill.probes["P100-dome"] == 3
}

test "the bill includes spares" with probe_catalog {
  pads = [pad("TP1", 0), pad("TP2", 10), pad("TP3", 20)]
  plan = probe_catalog.plan_fixture(pads, spare_percent: 50)
  expect plan.bill.probes["P100-dome"] == 5 and plan.spares()["P100-dome"] == 2
  expect plan.bill.receptacles["R100"] == 3
}
