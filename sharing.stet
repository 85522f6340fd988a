// Shares the stock out among the probed candidates, to see whether it would serve one more.
//
// Planning by nets tries many thousands of orders that hardly differ, so most pads get the same
// parts as in an earlier sharing. Seeing that is much quicker than searching the shelf. Any earlier
// sharing gives the right parts, and one that's less like the new one only makes it slower.

part of probe_catalog

// Recording the sharings costs about as much as trying one pad, and old ones slow each try down.
const tries_between_records = 16

type Dispenser {
  shelf: Shelf,
  // One for each candidate, by its number.
  recipients: List<Recipient> = [],
  // The probed candidates in the nets' order, and the same in an order in which they all get parts.
  preferred: ServingOrder = ServingOrder {},
  current: ServingOrder = ServingOrder {},
  // How many candidates have been tried since those orders' sharings were recorded.
  tries: Int = 0,
}

// A candidate's pad and room, and the best pairing for those, before any stock is taken.
type Recipient { pad: Pad, room: Room = all_the_room, best: Pairing? }

// An order in which candidates take their parts, and how the stock went out in it not long ago.
type ServingOrder { candidates: List<Size> = [], earlier: Sharing = Sharing {} }

// What each candidate got, by its number, and the parts in the order that they ran out.
type Sharing { shares: List<Share?> = [], gone: List<PartId> = [] }

// The best pairing for a pad with this room, once the sharing's first `gone` parts had run out.
data Share { pairing: Pairing, room: Room, gone: Size }

// An open candidate, the barrel that it would get, and the order that would give it that.
type Opening { candidate: Size, barrel: Mm, order: List<Size> }

fn Dispenser.recipient(self, at: Size) -> edit Recipient {
  @recipients.get(at) else panic("each candidate is a recipient")
}

fn Dispenser.set_room(edit self, at: Size, room: Room) {
  @recipient(at).room = room
  @recipient(at).best = @shelf.best(@recipient(at).pad, room, @shelf.stock)
}

// `order` includes the added candidate.
fn Dispenser.add(edit self, added: Size, take order: List<Size>) {
  insert_sorted(edit @preferred.candidates, added)
  @current.candidates = order
}

fn Dispenser.remove(edit self, removed: Size) {
  @preferred.candidates.retain(at => at != removed)
  @current.candidates.retain(at => at != removed)
}

// Returns none unless the stock would serve `added` and every probed candidate, if those in
// `crowded` had only the room that it gives for them.
fn Dispenser.try_adding(edit self, added: Size, take crowded: List<Crowding>) -> Opening? {
  @tries += 1
  @swap_rooms(edit crowded)
  opening = @opening(added)
  @swap_rooms(edit crowded)  // This puts them back.
  opening
}

fn Dispenser.swap_rooms(edit self, edit crowded: List<Crowding>) {
  for edit each in crowded { swap(edit each.room, edit @recipient(each.candidate).room) }
}

// Stock goes out in the nets' order. If that would leave a pad without parts, the new one goes last
// instead, so that it's always open if leftover parts would serve it.
fn Dispenser.opening(self, added: Size) -> Opening? {
  preferred = @preferred.candidates[..]
  current = @current.candidates[..]
  split = preferred.partition_point(at => at < added)

  // The two orders mostly start alike, and that much is only served once.
  var alike: Size = 0
  while alike < split and current.get(alike) == preferred[alike] { alike += 1 }
  var first = @handout(@preferred, @shelf.stock)
  if not first.serve_all(preferred[..alike]) { return none }
  var second = @handout(@current, first.left)

  if first.serve_all(preferred[alike..split])
      and first.serve(added) is some(pairing)
      and first.serve_all(preferred[split..]) {
    order = preferred[..split] + [added] + preferred[split..]
    return Opening { candidate: added, barrel: pairing.barrel, order }
  }

  if not second.serve_all(current[alike..]) { return none }
  pairing = try second.serve(added)
  Opening { candidate: added, barrel: pairing.barrel, order: current + [added] }
}

fn Dispenser.record_if_due(edit self) {
  if @tries < tries_between_records { return }
  @preferred.earlier = @record(@preferred)
  @current.earlier = @record(@current)
  @tries = 0
}

// What the candidates get in this order, up to the first that gets no parts.
fn Dispenser.record(self, order: ServingOrder) -> Sharing {
  var sharing = Sharing { shares: List<Share?>.filled(@recipients.size, none) }
  var handout = @handout(order, @shelf.stock)
  _ = handout.serve_each(order.candidates, (at, pairing, left) => {
    edit share = sharing.shares.get(at) else panic("each candidate has a place")
    share = Share { pairing, room: @recipient(at).room, gone: sharing.gone.size }
    for id in [pairing.probe, pairing.receptacle] {
      if not left.has(id) { sharing.gone.push(id) }
    }
  })

  sharing
}

// A sharing that's under way. Of the first `seen` parts that ran out in the earlier one, `back` has
// all that are still left in this one.
type Handout {
  dispenser: read Dispenser,
  earlier: read Sharing,
  left: Stock,
  seen: Size = 0,
  back: List<PartId> = [],
}

fn Dispenser.handout(self, order: ServingOrder, take left: Stock) -> Handout {
  Handout { dispenser: self, earlier: order.earlier, left }
}

fn Handout.serve_all(edit self, candidates: [Size]) -> Bool {
  @serve_each(candidates, (_, _, _) => {})
}

// Serves the candidates one after another, and tells `on_served` what each got and what's then
// left. Returns false as soon as one gets no parts.
inline fn Handout.serve_each(
  edit self,
  candidates: [Size],
  on_served: fn(Size, Pairing, Stock),
) -> Bool {
  for at in candidates {
    pairing = @serve(at) else return false
    on_served(at, pairing, @left)
  }

  true
}

// Gives a candidate its best parts that are left and fit its room.
inline fn Handout.serve(edit self, at: Size) -> Pairing? {
  recipient = @dispenser.recipient(at)
  room = recipient.room
  best = try recipient.best
  if best.room <= room and @left.try_remove(best) { return best }
  if @same_as_earlier(at, recipient.pad, room) is some(same) and @left.try_remove(same) {
    return same
  }

  pairing = try @dispenser.shelf.best(recipient.pad, room, @left, skip: best.rank)
  if not @left.try_remove(pairing) { panic("the shelf only finds parts that are left") }
  pairing
}

// Returns the candidate's earlier pairing, if that still fits and nothing that's left is better. A
// better one would need more room than it had, or a part that had run out then and is back now.
inline fn Handout.same_as_earlier(edit self, at: Size, pad: Pad, room: Room) -> Pairing? {
  share = try try @earlier.shares.get(at)
  if not (share.pairing.room <= room <= share.room) { return none }

  while @seen < share.gone {
    id = @earlier.gone.get(@seen) else panic("a share only counts parts that had run out")
    if @left.has(id) { @back.push(id) }
    @seen += 1
  }

  if not @back.is_empty() {
    @back.retain(id => @left.has(id))
    if @back.any(id => @dispenser.shelf.may_beat(id, share.pairing, pad, room)) { return none }
  }

  share.pairing
}
