import random
import ./helpers { odd_inventory, random_pad }

// Gives some candidates a new room, and then puts most of them in a new order.
fn Dispenser.shake(edit self, edit rng: random.Rng) {
  for at in 0..@recipients.size {
    if rng.below(4) == 0 { @set_room(at, (7_700 + rng.below(5) * 5_000).pow(2)) }
  }

  var order = List.filled_by(@recipients.size, at => Size(at))
  order.retain(at => @recipient(at).best is not none)
  if rng.below(3) == 0 { rng.shuffle(edit order) }
  for _ in 0..rng.below(3) {
    if not order.is_empty() { order.remove(rng.below(order.size)) }
  }

  @current.candidates = order
}

test "each pad gets its best parts that are left, whatever the earlier sharing was" (seed: u32) {
  var rng = random.new(seed)
  pads = List.filled_by(30, _ => random_pad(edit rng))
  inventory = odd_inventory(edit rng, each(2, 5, 12))
  var dispenser = Search(inventory, [BoardNet { name: "A", pads }]).dispenser
  for _ in 0..10 {
    dispenser.shake(edit rng)

    // During a try, some pads have less room than their best parts were found for.
    var crowded = copy dispenser
    for edit recipient in crowded.recipients {
      if rng.below(8) == 0 { recipient.room /= 2 }
    }

    var handout = crowded.handout(crowded.current, crowded.shelf.stock)
    for at in crowded.current.candidates {
      Recipient { pad, room, .. } = crowded.recipient(at)
      best = crowded.shelf.best(pad, room, handout.left)
      expect handout.serve(at) == best
    }

    dispenser.current.earlier = dispenser.record(dispenser.current)
  }
}
