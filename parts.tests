test "a footprint has the clearance on both sides" {
  receptacle = Receptacle { number: "R", series: "100", diameter: 1.75, clearance: 0.25, stock: 1 }
  expect receptacle.footprint() == 2.25
}

test "every finish has a tip, and none takes an unknown style" {
  tips = suitable_tips(each(Finish.all))
  expect not tips.is_empty() and not tips.has(:other)
}

const readme: [u8] = embed "README.md"

test "each finish has the tips that README.md's table gives, in its order" {
  finish = each(Finish.all)
  rows = readme.utf8_lossy()
    .lines()
    .filter(line => line.starts_with("|") and line.contains("`{finish.name}`"))
  tips = suitable_tips(finish).map(tip => tip.name).join(", ")
  expect rows.size == 1 and rows[0].ends_with("` | {tips} |")
}

test "a part that's listed twice is kept once, as it was listed last" {
  probe = Probe {
    number: "P",
    series: "S",
    tip: :dome,
    tip_diameter: 1,
    barrel_diameter: 1,
    stock: 9,
  }

  receptacle = Receptacle { number: "R", series: "S", diameter: 2, clearance: 0, stock: 9 }
  inventory = Inventory(
    [probe, Probe { ..probe, number: "Q" }, Probe { ..probe, stock: 4 }],
    [receptacle, Receptacle { ..receptacle, stock: 3 }],
  )

  expect inventory.probes == [Probe { ..probe, stock: 4 }, Probe { ..probe, number: "Q" }]
  expect inventory.receptacles == [Receptacle { ..receptacle, stock: 3 }]
}
