import random
import ./helpers { odd_inventory, pad_at, random_pad }

test "the shelf hands out the same parts as choose, until they run out" (seed: u32) {
  var rng = random.new(seed)
  inventory = odd_inventory(edit rng, 3)
  shelf = Shelf(inventory)
  var stock = copy shelf.stock, bill = Bill {}
  for _ in 0..30 {
    pad = random_pad(edit rng)
    pitch = Mm.units(7_700 + rng.below(5) * 5_000 - rng.below(2))
    neighbor = Neighbor { index: 0, pitch }
    pairing = shelf.best(pad, pitch.units.pow(2), stock) else {
      expect choose(inventory, pad, neighbor, bill) fails _
      continue
    }

    Parts { probe, receptacle } = choose(inventory, pad, neighbor, bill)
    expect inventory.probes[pairing.probe] == probe
    expect inventory.receptacles[pairing.receptacle - inventory.probes.size] == receptacle
    expect shelf.best(pad, pitch.units.pow(2), stock, skip: pairing.rank) == pairing
    expect stock.try_remove(pairing)
    bill.probes.increment(probe.number)
    bill.receptacles.increment(receptacle.number)
  }
}

test "the widest receptacle that a catalog can list fits a pad that's alone" {
  probe = sample_inventory().probes[0]
  huge = Receptacle { number: "R", series: "100", diameter: 100_000, clearance: 100_000, stock: 1 }
  shelf = Shelf(Inventory([probe], [huge]))
  expect shelf.best(pad_at(0), all_the_room, shelf.stock) is not none
}
