// Shares the stock out along a line of pads, with the help of an earlier sharing.
//
// Planning by nets tries many thousands of lines that hardly differ, so most pads get the same
// parts as before. Seeing that is much quicker than searching the shelf. Any earlier sharing gives
// the right parts, and one that's less like the new line only makes it slower.

part of probe_catalog

// What each candidate got, by its number, and the parts in the order that they ran out.
type Sharing { shares: List<Share?> = [], gone: List<PartId> = [] }

// The best pairing for a pad with this room, once the sharing's first `gone` parts had run out.
data Share { pairing: Pairing, room: Int, gone: Size }

// A sharing that's under way. Of the first `seen` parts that ran out in the earlier one, `back` has
// all that are still left in this one.
type Handout {
  shelf: read Shelf,
  earlier: read Sharing,
  left: Stock,
  seen: Size = 0,
  back: List<PartId> = [],
}

// Gives a candidate its best parts that are left and fit `room`, which is at most its own.
inline fn Handout.serve(edit self, at: Size, candidate: Candidate, room: Int) -> Pairing? {
  best = try candidate.best
  pairing = if @left.can_supply(best, room) {
    best
  } else {
    try (@same_as_earlier(at, candidate.pad, room)
      else @shelf.best(candidate.pad, room, @left, skip: best.rank))
  }

  @left.remove(pairing)
  pairing
}

// Returns the candidate's earlier pairing, if that's sure to be its best again. A better one would
// need more room than it had, or a part that had run out then and is back now.
inline fn Handout.same_as_earlier(edit self, at: Size, pad: Pad, room: Int) -> Pairing? {
  share = try try @earlier.shares.get(at)
  if room > share.room or not @left.can_supply(share.pairing, room) { return none }

  while @seen < share.gone {
    id = @earlier.gone.get(@seen) else panic("a share only counts parts that had run out")
    if @left.has(id) { @back.push(id) }
    @seen += 1
  }

  if not @back.is_empty() {
    @back.retain(id => @left.has(id))
    if @back.any(id => @shelf.may_beat(id, share.pairing, pad, room)) { return none }
  }

  share.pairing
}

// Records what the candidates in the line get, up to the first that gets no parts.
fn Layout.sharing(self, line: [Size], earlier: Sharing) -> Sharing {
  var handout = Handout { shelf: @shelf, earlier, left: @shelf.stock }
  var sharing = Sharing { shares: List<Share?>.filled(@candidates.size, none) }
  for at in line {
    candidate = @candidate(at)
    pairing = handout.serve(at, candidate, candidate.room) else break
    edit share = sharing.shares.get(at) else panic("each candidate has a place")
    share = Share { pairing, room: candidate.room, gone: sharing.gone.size }
    for id in [pairing.probe, pairing.receptacle] {
      if not handout.left.has(id) { sharing.gone.push(id) }
    }
  }

  sharing
}
