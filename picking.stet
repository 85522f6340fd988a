// Picks which of the nets' pads to probe, one probe at a time.
//
// A candidate is a pad that would be served if it were alone on the board. Candidates are numbered
// in the nets' order, and within a net as they were listed. `Spacing` knows which of them are near
// which probes, and `Dispenser` knows whether the stock would serve one more.

part of probe_catalog

// `demand` is where its net is among the search's demands.
type Candidate { id: PadId, demand: Size }

// A net's candidates, those with no probe and no blocker, and how many more probes it wants.
type Demand { candidates: List<Size>, clear: List<Size>, missing: Int }

type Search {
  candidates: List<Candidate>,
  // One for each net, in the nets' order.
  demands: List<Demand>,
  spacing: Spacing,
  dispenser: Dispenser,
}

// Returns the pads to probe, in the order in which they take their parts.
fn pick_pads(inventory: Inventory, nets: [BoardNet]) -> List<PadId> {
  var search = Search(inventory, nets)
  while search.add_probe() { search.dispenser.record_if_due() }

  search.dispenser.current.candidates.map(at => search.candidate(at).id)
}

fn Search.new(inventory: Inventory, nets: [BoardNet]) -> Search {
  var dispenser = Dispenser { shelf: Shelf(inventory) }
  var candidates = List<Candidate>(), demands = List<Demand>(), pads = List<Pad>()
  for (at, net) in nets_in_order(nets, dispenser.shelf) {
    var own = List<Size>()
    for index, pad in net.pads {
      best = dispenser.shelf.best_alone(pad) else continue
      own.push(candidates.size)
      candidates.push(Candidate { id: PadId { net: at, index }, demand: demands.size })
      dispenser.recipients.push(Recipient { pad, best })
      pads.push(pad)
    }

    demands.push(Demand { candidates: own, clear: own, missing: net.wanted })
  }

  Search { candidates, demands, spacing: Spacing(inventory, pads), dispenser }
}

// Higher priority goes first, then the fewest spare pads, and then the order given.
fn nets_in_order(nets: [BoardNet], shelf: Shelf) -> List<(Size, BoardNet)> {
  with_places(nets)
    .map(((at, net)) => (at, net, net.pads.count(pad => shelf.best_alone(pad) is not none)))
    .sorted_by(((_, net, usable)) => (-i128(net.priority), usable - net.wanted))
    .map(((at, net, _)) => (at, net))
}

fn Search.candidate(self, at: Size) -> read Candidate {
  @candidates.get(at) else panic("candidates are never removed")
}

fn Search.demand(self, at: Size) -> edit Demand {
  @demands.get(at) else panic("each net has a demand")
}

// Gives a probe to the first short net that can take one, and returns false if none can. It starts
// from the first net each time, since the last probe may have freed room or stock.
fn Search.add_probe(edit self) -> Bool {
  for at in 0..@demands.size {
    if @demand(at).missing <= 0 { continue }
    if @take_widest(@demand(at).clear) or @take_by_moving(@demand(at).candidates) { return true }
  }

  false
}

// Probes the open one of these clear candidates that would get the widest barrel, and of equals the
// first. Returns false if none is open.
fn Search.take_widest(edit self, candidates: [Size]) -> Bool {
  var widest: Opening? = none
  for at in candidates {
    // Sharing the stock out is slow, so it's skipped if even the pad's best parts wouldn't win.
    best = @dispenser.recipient(at).best else continue
    if widest is some(so_far) and best.barrel <= so_far.barrel { continue }

    opening = @dispenser.try_adding(at, @spacing.crowded_by(at)) else continue
    if widest is not some(so_far) or opening.barrel > so_far.barrel { widest = opening }
  }

  Opening { candidate, order, .. } = take widest else return false
  @place(candidate, order)
  true
}

// Probes the first of these candidates that's too close to just one probe, if that probe can move
// to another pad of its own net. Returns false if there's none.
fn Search.take_by_moving(edit self, candidates: [Size]) -> Bool {
  for at in candidates {
    [blocker] = @spacing.spot(at).blockers else continue
    if @has_somewhere_to_move(blocker, at) and @move_aside(blocker, at) { return true }
  }

  false
}

// Whether the blocker's net has a pad that would be too close to no probe, once `added` had
// replaced the blocker. That's much quicker to see than whether the pad would be open.
fn Search.has_somewhere_to_move(self, blocker: Size, added: Size) -> Bool {
  demand = @candidate(blocker).demand
  @demand(demand).clear.any(at => not @spacing.are_too_close(at, added))
    or @spacing.spot(blocker).blocked.any(
      at => @candidate(at).demand == demand
        and @spacing.spot(at).blockers.size == 1
        and not @spacing.are_too_close(at, added)
    )
}

// Probes `added`, and moves the blocker's probe within its net. If the stock doesn't allow both, it
// puts everything back and returns false.
fn Search.move_aside(edit self, blocker: Size, added: Size) -> Bool {
  order = copy @dispenser.current.candidates
  @lift(blocker)
  if @take_widest([added]) {
    if @take_widest(@demand(@candidate(blocker).demand).clear) { return true }
    @lift(added)
  }

  @place(blocker, order)
  false
}

// Puts a probe on a candidate. `order` is one in which it and the other probes all get parts.
fn Search.place(edit self, added: Size, take order: List<Size>) {
  @demand(@candidate(added).demand).missing -= 1
  @dispenser.add(added, order)
  @spacing.place(added, (at, room) => @dispenser.set_room(at, room))

  @unmark_clear(added)
  for at in copy @spacing.spot(added).blocked { @unmark_clear(at) }
}

// Takes the probe off a candidate.
fn Search.lift(edit self, lifted: Size) {
  blocked = copy @spacing.spot(lifted).blocked
  @demand(@candidate(lifted).demand).missing += 1
  @dispenser.remove(lifted)
  @spacing.lift(lifted, (at, room) => @dispenser.set_room(at, room))

  @mark_clear(lifted)
  for at in blocked {
    if @spacing.spot(at).blockers.is_empty() { @mark_clear(at) }
  }
}

fn Search.mark_clear(edit self, at: Size) {
  edit demand = @demand(@candidate(at).demand)
  insert_sorted(edit demand.clear, at)
}

fn Search.unmark_clear(edit self, at: Size) {
  edit demand = @demand(@candidate(at).demand)
  demand.clear.retain(each => each != at)
}

fn insert_sorted(edit sorted: List<Size>, item: Size) {
  sorted.insert(sorted.partition_point(other => other < item), item)
}
