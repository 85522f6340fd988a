// Keeps track of which candidates are near which probes, as the search places and lifts them.

part of probe_catalog

// Where one candidate stands among the probes.
type Spot {
  pad: Pad,
  // The least that any listed parts for the pad need.
  least_room: Room,
  is_probed: Bool = false,
  // This is only exact within the spacing's `reach`, since any parts fit beyond that.
  room: Room = all_the_room,
  // The probed candidates that it's too close to, and if it's probed, those that it blocks.
  blockers: List<Size> = [],
  blocked: List<Size> = [],
}

// The room that a probed candidate would be left with.
data Crowding { candidate: Size, room: Room }

type Spacing {
  // One for each candidate, by its number.
  spots: List<Spot>,
  left_to_right: List<Size>,
  // The widest pitch that any listed receptacle needs.
  reach: Mm,
  probed: List<Size> = [],
}

// The inventory has to list parts for each of these pads.
fn Spacing.new(inventory: Inventory, take pads: List<Pad>) -> Spacing {
  left_to_right = List.filled_by(pads.size, at => Size(at)).sorted_by(at => pads[at].x)
  reach = inventory.receptacles.map(receptacle => receptacle.footprint()).max() else 0

  var spots = List<Spot>(), least_rooms = Map<(Finish, Mm), Room>()
  for pad in take pads {
    least_room = least_rooms.get_or_insert_by((pad.finish, pad.diameter), () => {
      inventory.least_room(pad) else panic("a candidate has listed parts")
    })

    spots.push(Spot { pad, least_room })
  }

  Spacing { spots, left_to_right, reach }
}

fn Spacing.spot(self, at: Size) -> edit Spot {
  @spots.get(at) else panic("each candidate has a spot")
}

// Puts a probe on a candidate, and reports each candidate whose room changes, with its new room.
fn Spacing.place(edit self, added: Size, on_change: fn(Size, Room)) {
  @spot(added).is_probed = true
  @probed.push(added)

  for at in @near(added) {
    if at == added { continue }
    distance = @distance(at, added)
    if distance < @spot(at).room {
      @spot(at).room = distance
      on_change(at, distance)
    }

    if @are_too_close(at, added) {
      @spot(added).blocked.push(at)
      @spot(at).blockers.push(added)
    }
  }
}

// Takes the probe off a candidate, and reports rooms as `place` does.
fn Spacing.lift(edit self, lifted: Size, on_change: fn(Size, Room)) {
  @spot(lifted).is_probed = false
  @probed.retain(at => at != lifted)
  for at in replace(edit @spot(lifted).blocked, []) {
    @spot(at).blockers.retain(each => each != lifted)
  }

  for at in @near(lifted) {
    if @distance(at, lifted) != @spot(at).room { continue }
    @spot(at).room = @measure_room(at)
    on_change(at, @spot(at).room)
  }
}

// The probed candidates that would have less room if `added` were probed.
fn Spacing.crowded_by(self, added: Size) -> List<Crowding> {
  var crowded = List<Crowding>()
  for at in @probes_around(added) {
    distance = @distance(at, added)
    if distance < @spot(at).room and @spot(at).is_probed {
      crowded.push(Crowding { candidate: at, room: distance })
    }
  }

  crowded
}

fn Spacing.are_too_close(self, a: Size, b: Size) -> Bool {
  @distance(a, b) < max(@spot(a).least_room, @spot(b).least_room)
}

fn Spacing.measure_room(self, at: Size) -> Room {
  var room = all_the_room
  for other in @probes_around(at) {
    if other != at and @spot(other).is_probed { room = min(room, @distance(at, other)) }
  }

  room
}

// Has every candidate that's within `reach` of this one, and some others.
fn Spacing.near(self, at: Size) -> List<Size> {
  // If the strip is most of the board, it's quicker to visit all in the order that they're stored.
  strip = @strip(at)
  if strip.size <= @spots.size / 2 { return copy strip }
  List.filled_by(@spots.size, each => Size(each))
}

// Has every probed candidate that's within `reach` of this one, and some others, probed or not.
fn Spacing.probes_around(self, at: Size) -> [Size] {
  strip = @strip(at)
  if strip.size < @probed.size { strip } else { @probed }
}

// The candidates that are at most `reach` to the left or the right of this one.
fn Spacing.strip(self, at: Size) -> [Size] {
  x = @x(at)
  rest = @left_to_right[@left_to_right.partition_point(other => x - @x(other) > @reach)..]
  rest[..rest.partition_point(other => @x(other) - x <= @reach)]
}

fn Spacing.x(self, at: Size) -> Coordinate { @spot(at).pad.x }

// The square of the distance between two candidates.
inline fn Spacing.distance(self, a: Size, b: Size) -> Int {
  squared_distance(@spot(a).pad, @spot(b).pad)
}
