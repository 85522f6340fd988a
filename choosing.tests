fn pad_of(diameter: Diameter, finish: Finish = :enig) -> Pad {
  Pad { name: "TP", x: 0, y: 0, diameter, finish }
}

// Returns the numbers of the parts for a pad whose neighbor is at this pitch.
fn numbers(inventory: Inventory, pad: Pad, pitch: Mm = 10, bill: Bill = Bill {}) -> Text {
  parts = choose(inventory, pad, Neighbor { index: 1, pitch }, bill)
  "{parts.probe.number} {parts.receptacle.number}"
}

test "the tip is the best one for the finish" {
  expect numbers(sample_inventory(), pad_of(1, :hard_gold)) == "P100-dome R100"
  expect numbers(sample_inventory(), pad_of(1, :hasl)) == "P100-crown R100"
  expect numbers(sample_inventory(), pad_of(1, :lead_free_hasl)) == "P100-blade R100"
  expect numbers(sample_inventory(), pad_of(1, :osp)) == "P100-blade R100"
  expect numbers(sample_inventory(), pad_of(1, :immersion_tin)) == "P100-crown R100"
}

test "the barrel is the widest whose receptacle fits the pitch, with its clearance" {
  expect numbers(sample_inventory(), pad_of(1), 2.54) == "P100-dome R100"
  expect numbers(sample_inventory(), pad_of(1), 2.5399) == "P75-dome R75"
  expect numbers(sample_inventory(), pad_of(1), 1.27) == "P50-dome R50"
  expect numbers(sample_inventory(), pad_of(1), 1.2699) fails :too_close(Neighbor {
    index: 1,
    pitch: 1.2699,
  })

  expect choose(sample_inventory(), pad_of(1), none, Bill {}).receptacle.number == "R100"
}

test "a tip that's as wide as the pad won't do" {
  expect numbers(sample_inventory(), pad_of(0.9001)) == "P100-dome R100"
  expect numbers(sample_inventory(), pad_of(0.9)) == "P75-dome R75"
  expect numbers(sample_inventory(), pad_of(0.4)) fails :pad_too_small(0.4)
}

test "a catalog may lack the tip or the receptacle" {
  sample = sample_inventory()
  sharp = Inventory(sample.probes.filter(probe => probe.tip != :dome), sample.receptacles)
  expect numbers(sharp, pad_of(1)) fails :no_suitable_tip
  expect numbers(Inventory([], []), pad_of(1)) fails :no_suitable_tip

  only_wide = Inventory(sample.probes, sample.receptacles[..1])
  expect numbers(only_wide, pad_of(0.8)) fails :no_receptacle
}

test "a barrel needs a receptacle that's at least as wide" {
  probe = sample_inventory().probes[0]
  wide = Receptacle { number: "wide", series: "100", diameter: 1.37, clearance: 0.1, stock: 1 }
  slim = Receptacle { ..wide, number: "slim", diameter: 1.3699 }
  expect numbers(Inventory([probe], [wide, slim]), pad_of(1)) == "P100-dome wide"
  expect numbers(Inventory([probe], [wide, slim]), pad_of(1), 1.5699) fails :too_close(_)
  expect numbers(Inventory([probe], [slim]), pad_of(1)) fails :no_receptacle
}

test "a part that's used up gives way to the next tip, and then to the next barrel" {
  inventory = sample_inventory(stock: 2)
  var bill = Bill {}
  bill.probes["P100-crown"] = 2
  expect numbers(inventory, pad_of(1, :immersion_tin), bill: bill) == "P100-dome R100"

  bill.receptacles["R100"] = 2
  expect numbers(inventory, pad_of(1, :immersion_tin), bill: bill) == "P75-crown R75"
  expect numbers(sample_inventory(stock: 0), pad_of(1)) fails :out_of_stock
}

test "ties go to the wider tip, the slimmer receptacle and then the first part number" {
  sample = sample_inventory()
  probe = sample.probes[0]
  receptacle = sample.receptacles[0]
  inventory = Inventory(
    [Probe { ..probe, number: "A", tip_diameter: 0.5 }, probe, Probe { ..probe, number: "B" }],
    [
      Receptacle { ..receptacle, number: "C", clearance: 0.5 },
      receptacle,
      Receptacle { ..receptacle, number: "D" },
    ],
  )

  expect numbers(inventory, pad_of(1)) == "B D"
}
