// Picks which of the nets' pads to probe, one probe at a time.

part of probe_catalog

// Recording the sharings costs about as much as trying one pad, and old ones slow each try down.
const tries_between_records = 16

// A pad that would be served if it were alone on the board.
type Candidate {
  id: PadId,
  pad: Pad,
  // Its net's place in the order.
  turn: Size,
  least_room: Int,
  // The square of the distance to the nearest other probed pad. It's only exact within the layout's
  // `reach`, since any parts fit beyond that.
  room: Int = all_the_room,
  // The best pairing for that room, before any stock is taken.
  best: Pairing?,
  // The probed candidates that it's too close to, and if it's probed, those that it blocks.
  blockers: List<Size> = [],
  blocked: List<Size> = [],
}

// A net's candidates, those with no probe and no blocker, and how many more probes it wants.
type Demand { candidates: List<Size>, clear: List<Size>, missing: Int }

// Candidates are numbered in the nets' order, and within a net as they were listed.
type Layout {
  shelf: Shelf,
  // The widest pitch that any listed receptacle needs.
  reach: Mm,
  candidates: List<Candidate> = [],
  left_to_right: List<Size> = [],
  nets: List<Demand> = [],
  // The probed candidates by number, and the same in an order in which they all get parts.
  probed: List<Size> = [],
  line: List<Size> = [],
  // How the stock went out in those two orders, as it was `tries` pads ago.
  by_number: Sharing = Sharing {},
  by_line: Sharing = Sharing {},
  tries: Int = 0,
}

// An open candidate, the barrel that it would get, and the line that would give it that.
type Opening { candidate: Size, barrel: Mm, line: List<Size> }

// Returns the pads to probe, in the order in which they take their parts.
fn pick_pads(inventory: Inventory, nets: [BoardNet]) -> List<PadId> {
  var layout = Layout(inventory, nets)
  while layout.add_probe() {
    if layout.tries >= tries_between_records { layout.record_sharings() }
  }

  layout.line.map(at => layout.candidate(at).id)
}

fn Layout.new(inventory: Inventory, nets: [BoardNet]) -> Layout {
  reach = inventory.receptacles.map(receptacle => receptacle.footprint()).max() else 0
  var layout = Layout { shelf: Shelf(inventory), reach }
  var least_rooms = Map<(Finish, Mm), Int>()
  for turn, (at, net) in in_order(nets, layout.shelf) {
    var candidates = List<Size>()
    for index, pad in net.pads {
      best = layout.shelf.best_alone(pad) else continue
      least_room = least_rooms.get_or_insert_by((pad.finish, pad.diameter), () => {
        inventory.least_room(pad) else panic("parts that are in stock are listed")
      })

      candidates.push(layout.candidates.size)
      layout.candidates.push(Candidate {
        id: PadId { net: at, index },
        pad,
        turn,
        least_room,
        best,
      })
    }

    layout.nets.push(Demand { candidates, clear: candidates, missing: net.wanted })
  }

  layout.left_to_right = layout.all_candidates().sorted_by(at => layout.x(at))
  layout
}

// Higher priority goes first, then the fewest spare pads, and then the order given.
fn in_order(nets: [BoardNet], shelf: Shelf) -> List<(Size, BoardNet)> {
  with_places(nets)
    .map(((at, net)) => (at, net, net.pads.count(pad => shelf.best_alone(pad) is not none)))
    .sorted_by(((_, net, usable)) => (-i128(net.priority), usable - net.wanted))
    .map(((at, net, _)) => (at, net))
}

fn Shelf.best_alone(self, pad: Pad) -> Pairing? { @best(pad, all_the_room, @stock) }

fn Layout.candidate(self, at: Size) -> edit Candidate {
  @candidates.get(at) else panic("candidates are never removed")
}

fn Layout.net(self, turn: Size) -> edit Demand { @nets.get(turn) else panic("each turn has a net") }

fn Layout.record_sharings(edit self) {
  @by_number = @sharing(@probed, @by_number)
  @by_line = @sharing(@line, @by_line)
  @tries = 0
}

// Gives a probe to the first short net that can take one, and returns false if none can. It starts
// from the first net each time, since the last probe may have freed room or stock.
fn Layout.add_probe(edit self) -> Bool {
  for turn in 0..@nets.size {
    if @net(turn).missing <= 0 { continue }
    if @take_widest(@net(turn).clear) or @take_by_moving(@net(turn).candidates) { return true }
  }

  false
}

// Probes the open one of these clear candidates that would get the widest barrel, and of equals the
// first. Returns false if none is open.
fn Layout.take_widest(edit self, candidates: [Size]) -> Bool {
  var widest: Opening? = none
  for at in candidates {
    // Sharing the stock out is slow, so it's skipped if even the pad's best parts wouldn't win.
    best = @candidate(at).best else continue
    if widest is some(so_far) and best.barrel <= so_far.barrel { continue }

    @tries += 1
    opening = @opening(at) else continue
    if widest is not some(so_far) or opening.barrel > so_far.barrel { widest = opening }
  }

  Opening { candidate, line, .. } = take widest else return false
  @place(candidate, line)
  true
}

// Probes the first of these candidates that's too close to just one probe, if that probe can move
// to another pad of its own net. Returns false if there's none.
fn Layout.take_by_moving(edit self, candidates: [Size]) -> Bool {
  for at in candidates {
    [blocker] = @candidate(at).blockers else continue
    if @has_room_to_move(blocker, at) and @move_aside(blocker, at) { return true }
  }

  false
}

// Whether the blocker's net has a pad that would be too close to no probe, once `added` had
// replaced the blocker. That's much quicker to see than whether the pad would be open.
fn Layout.has_room_to_move(self, blocker: Size, added: Size) -> Bool {
  Candidate { turn, blocked, .. } = @candidate(blocker)
  @net(turn).clear.any(at => not @are_too_close(at, added))
    or blocked.any(
      at => @candidate(at).turn == turn
        and @candidate(at).blockers.size == 1
        and not @are_too_close(at, added)
    )
}

// Probes `added`, and moves the blocker's probe within its net. If the stock doesn't allow both, it
// puts everything back and returns false.
fn Layout.move_aside(edit self, blocker: Size, added: Size) -> Bool {
  line = copy @line
  @lift(blocker)
  if @take_widest([added]) {
    if @take_widest(@net(@candidate(blocker).turn).clear) { return true }
    @lift(added)
  }

  @place(blocker, line)
  false
}

// Stock goes out in the nets' order. If that would leave a pad without parts, the new one goes last
// instead, so that it's always open if leftover parts would serve it.
fn Layout.opening(self, candidate: Size) -> Opening? {
  in_turn = with_number(@probed, candidate)

  // The two lines mostly start alike, and that much is only served once.
  var start = Handout { shelf: @shelf, earlier: @by_number, left: @shelf.stock }, served: Size = 0
  while @line.get(served) is some(at) and in_turn.get(served) == at {
    _ = try start.serve(at, @candidate(at), @room_beside(at, candidate))
    served += 1
  }

  @share_out(in_turn, served, start.left, candidate, @by_number)
    else @share_out(@line + [candidate], served, start.left, candidate, @by_line)
}

fn with_number(sorted: [Size], candidate: Size) -> List<Size> {
  at = sorted.partition_point(other => other < candidate)
  sorted[..at] + [candidate] + sorted[at..]
}

// Has each candidate in the line take its best parts that are left, as if `added` were probed. The
// first `served` already have. Returns none if one gets no parts.
fn Layout.share_out(
  self,
  take line: List<Size>,
  served: Size,
  take left: Stock,
  added: Size,
  earlier: Sharing,
) -> Opening? {
  var handout = Handout { shelf: @shelf, earlier, left }, barrel: Mm? = none
  for at in line.slice(served, line.size) else panic("only the line's candidates are served") {
    pairing = try handout.serve(at, @candidate(at), @room_beside(at, added))
    if at == added { barrel = pairing.barrel }
  }

  Opening {
    candidate: added,
    barrel: barrel else panic("the added candidate is in the line"),
    line,
  }
}

// The room that a candidate would have if `added` were probed.
fn Layout.room_beside(self, at: Size, added: Size) -> Int {
  room = @candidate(at).room
  if at == added { room } else { min(room, @distance(at, added)) }
}

// Puts a probe on a candidate. `line` includes it.
fn Layout.place(edit self, added: Size, take line: List<Size>) {
  @net(@candidate(added).turn).missing -= 1
  @unmark_clear(added)
  @probed = with_number(@probed, added)
  @line = line

  for at in @near(added) {
    if at == added { continue }
    distance = @distance(at, added)
    if distance < @candidate(at).room { @set_room(at, distance) }
    if not @are_too_close(at, added) { continue }

    @candidate(added).blocked.push(at)
    @candidate(at).blockers.push(added)
    @unmark_clear(at)
  }
}

// Takes the probe off a candidate.
fn Layout.lift(edit self, lifted: Size) {
  @net(@candidate(lifted).turn).missing += 1
  @mark_clear(lifted)
  @probed.retain(at => at != lifted)
  @line.retain(at => at != lifted)

  for at in replace(edit @candidate(lifted).blocked, []) {
    @candidate(at).blockers.retain(each => each != lifted)
    if @candidate(at).blockers.is_empty() { @mark_clear(at) }
  }

  for at in @near(lifted) {
    if @distance(at, lifted) == @candidate(at).room { @set_room(at, @measure_room(at)) }
  }
}

fn Layout.mark_clear(edit self, at: Size) {
  edit net = @net(@candidate(at).turn)
  net.clear = with_number(net.clear, at)
}

fn Layout.unmark_clear(edit self, at: Size) {
  edit net = @net(@candidate(at).turn)
  net.clear.retain(each => each != at)
}

fn Layout.measure_room(self, at: Size) -> Int {
  var room = all_the_room
  for other in @probed {
    if other != at { room = min(room, @distance(at, other)) }
  }

  room
}

fn Layout.set_room(edit self, at: Size, room: Int) {
  best = @shelf.best(@candidate(at).pad, room, @shelf.stock)
  @candidate(at).room = room
  @candidate(at).best = best
}

// The candidates in a strip of the board, which has all that are within `reach` of this one.
fn Layout.near(self, at: Size) -> List<Size> {
  x = @x(at)
  rest = @left_to_right[@left_to_right.partition_point(other => x - @x(other) > @reach)..]
  strip = rest[..rest.partition_point(other => @x(other) - x <= @reach)]

  // If that's most of the board, it's quicker to visit them all in the order that they're stored.
  if strip.size <= @candidates.size / 2 { copy strip } else { @all_candidates() }
}

fn Layout.all_candidates(self) -> List<Size> { List.filled_by(@candidates.size, at => Size(at)) }

fn Layout.x(self, at: Size) -> Coordinate { @candidate(at).pad.x }

// The square of the distance between two candidates.
fn Layout.distance(self, a: Size, b: Size) -> Int {
  squared_distance(@candidate(a).pad, @candidate(b).pad)
}

fn Layout.are_too_close(self, a: Size, b: Size) -> Bool {
  @distance(a, b) < max(@candidate(a).least_room, @candidate(b).least_room)
}
