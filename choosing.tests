import ./helpers { pad_at }

// Returns the numbers of the parts for a pad whose neighbor is at this pitch.
fn numbers(inventory: Inventory, pad: Pad, pitch: Mm = 10, bill: Bill = Bill {}) -> Text {
  parts = choose(inventory, pad, Neighbor { index: 1, pitch }, bill)
  "{parts.probe.number} {parts.receptacle.number}"
}

test "the tip is the best one for the finish" {
  expect numbers(sample_inventory(), pad_at(0, finish: :hard_gold)) == "P100-dome R100"
  expect numbers(sample_inventory(), pad_at(0, finish: :hasl)) == "P100-crown R100"
  expect numbers(sample_inventory(), pad_at(0, finish: :lead_free_hasl)) == "P100-blade R100"
  expect numbers(sample_inventory(), pad_at(0, finish: :osp)) == "P100-blade R100"
  expect numbers(sample_inventory(), pad_at(0, finish: :immersion_tin)) == "P100-crown R100"
}

test "the barrel is the widest whose receptacle fits the pitch, with its clearance" {
  expect numbers(sample_inventory(), pad_at(0), 2.54) == "P100-dome R100"
  expect numbers(sample_inventory(), pad_at(0), 2.5399) == "P75-dome R75"
  expect numbers(sample_inventory(), pad_at(0), 1.27) == "P50-dome R50"
  expect numbers(sample_inventory(), pad_at(0), 1.2699) fails :too_close(Neighbor {
    index: 1,
    pitch: 1.2699,
  })

  expect choose(sample_inventory(), pad_at(0), none, Bill {}).receptacle.number == "R100"
}

test "a tip that's as wide as the pad won't do" {
  expect numbers(sample_inventory(), pad_at(0, diameter: 0.9001)) == "P100-dome R100"
  expect numbers(sample_inventory(), pad_at(0, diameter: 0.9)) == "P75-dome R75"
  expect numbers(sample_inventory(), pad_at(0, diameter: 0.4)) fails :pad_too_small(0.4)
}

test "a catalog may lack the tip or the receptacle" {
  sample = sample_inventory()
  sharp = Inventory(sample.probes.filter(probe => probe.tip != :dome), sample.receptacles)
  expect numbers(sharp, pad_at(0)) fails :no_suitable_tip
  expect numbers(Inventory([], []), pad_at(0)) fails :no_suitable_tip

  only_wide = Inventory(sample.probes, sample.receptacles[..1])
  expect numbers(only_wide, pad_at(0, diameter: 0.8)) fails :no_receptacle
}

test "a barrel needs a receptacle that's at least as wide" {
  probe = sample_inventory().probes[0]
  wide = Receptacle { number: "wide", series: "100", diameter: 1.37, clearance: 0.1, stock: 1 }
  slim = Receptacle { ..wide, number: "slim", diameter: 1.3699 }
  expect numbers(Inventory([probe], [wide, slim]), pad_at(0)) == "P100-dome wide"
  expect numbers(Inventory([probe], [wide, slim]), pad_at(0), 1.5699) fails :too_close(_)
  expect numbers(Inventory([probe], [slim]), pad_at(0)) fails :no_receptacle
}

test "a part that's used up gives way to the next tip, and then to the next barrel" {
  inventory = sample_inventory(stock: 2)
  var bill = Bill {}
  bill.probes["P100-crown"] = 2
  expect numbers(inventory, pad_at(0, finish: :immersion_tin), bill: bill) == "P100-dome R100"

  bill.receptacles["R100"] = 2
  expect numbers(inventory, pad_at(0, finish: :immersion_tin), bill: bill) == "P75-crown R75"
  expect numbers(sample_inventory(stock: 0), pad_at(0)) fails :out_of_stock
}

test "ties go to the wider tip, the slimmer receptacle and then the first part number" {
  sample = sample_inventory()
  probe = sample.probes[0]
  receptacle = sample.receptacles[0]
  inventory = Inventory(
    [Probe { ..probe, number: "A", tip_diameter: 0.5 }, probe, Probe { ..probe, number: "B" }],
    [
      Receptacle { ..receptacle, number: "C", clearance: 0.5 },
      receptacle,
      Receptacle { ..receptacle, number: "D" },
    ],
  )

  expect numbers(inventory, pad_at(0)) == "B D"
}
