import random
import ./helpers { odd_inventory }

// Gives each candidate a new room, and returns most of them in a new order.
fn Layout.shake(edit self, edit rng: random.Rng) -> List<Size> {
  for at in 0..@candidates.size {
    if rng.below(4) == 0 { @set_room(at, (7_700 + rng.below(5) * 5_000).pow(2)) }
  }

  var line = @all_candidates()
  line.retain(at => @candidate(at).best is not none)
  if rng.below(3) == 0 { rng.shuffle(edit line) }
  for _ in 0..rng.below(3) {
    if not line.is_empty() { line.remove(rng.below(line.size)) }
  }

  line
}

test "each pad gets its best parts that are left, whatever the earlier sharing was" (seed: u32) {
  var rng = random.new(seed)
  pads = List.filled_by(30, _ => Pad {
    name: "TP",
    x: 0,
    y: 0,
    diameter: Mm.units(4_000 + rng.below(8) * 1_000),
    finish: Finish.all[rng.below(8)],
  })

  var layout = Layout(odd_inventory(edit rng, each(2, 5, 12)), [BoardNet { name: "A", pads }])
  var earlier = Sharing {}
  for _ in 0..10 {
    line = layout.shake(edit rng)
    var handout = Handout { shelf: layout.shelf, earlier, left: layout.shelf.stock }
    for at in line {
      candidate = layout.candidate(at)
      room = if rng.below(8) == 0 { candidate.room / 2 } else { candidate.room }
      best = layout.shelf.best(candidate.pad, room, handout.left)
      expect handout.serve(at, candidate, room) == best
    }

    earlier = layout.sharing(line, earlier)
  }
}
