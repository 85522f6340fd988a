// Works out why a short net's pad has no probe.

part of probe_catalog

// The reason for a pad whose net is short. `least_rooms` has one for each of the chosen pads.
fn Inventory.why_unprobed(
  self,
  pad: Pad,
  chosen: [NetChoice],
  least_rooms: [Room],
  bill: Bill,
) -> NetReason {
  require least_rooms.size == chosen.size
  proved require every at, other in chosen { is_least_room(least_rooms[at], self, other.pad) }
  proved require every other in chosen { has_parts(other, self) }
  proved require is_in_order(chosen.map(choice => choice.id))

  claim is_first_reason(result, pad, chosen, self)
  claim not leftovers_would_serve(pad, chosen, bill, self)

  least = @least_room(pad) else return @why_no_parts(pad)
  rooms = least_rooms.map(room => max(room, least))
  prove every at, other in chosen {
    clash(pad, other.pad, self) == (squared_pitch(pad, other.pad) < rooms[at])
  }

  if nearest_within(pad, chosen, rooms) is some(at) {
    pitch = Mm.units(squared_distance(pad, chosen[at].pad).isqrt())
    prove every other in chosen {
      not clash(pad, other.pad, self) or not is_nearer(other, chosen[at], pad)
    }

    return :too_close(NetNeighbor { id: chosen[at].id, pitch })
  }

  if @leftovers_serve(pad, chosen, bill) { panic("no net is left short of an open pad") }
  :out_of_stock
}

// Finds the nearest chosen pad that's closer than its entry in `rooms`, and of equals the first.
fn nearest_within(pad: Pad, chosen: [NetChoice], rooms: [Room]) -> Size? {
  require rooms.size == chosen.size

  claim if result is some(at) {
    at < chosen.size and squared_pitch(pad, chosen[at].pad) < rooms[at]
  }

  claim every index, other in chosen {
    if squared_pitch(pad, other.pad) < rooms[index] {
      result is some(at)
        and (squared_pitch(pad, chosen[at].pad), at) <= (squared_pitch(pad, other.pad), index)
    }
  }

  distances = chosen.map(other => squared_distance(pad, other.pad))
  List
    .filled_by(chosen.size, at => at)
    .filter(at => distances[at] < rooms[at])
    .min_by(at => (distances[at], at))
}

// The reason for a pad that no listed parts would do for, even if it were alone.
fn Inventory.why_no_parts(self, pad: Pad) -> NetReason {
  claim result is :no_suitable_tip | :pad_too_small(_) | :no_receptacle
  claim is_first_reason(result, pad, [], self)

  _ = choose(self, pad, none, Bill {}) catch reason {
    match reason {
      :no_suitable_tip => return :no_suitable_tip
      :pad_too_small(narrowest) => return :pad_too_small(narrowest)
      :no_receptacle => return :no_receptacle
      :too_close(_) | :out_of_stock => panic("no parts are listed for this pad")
    }
  }

  panic("no parts are listed for this pad")
}

// Whether parts that the bill leaves would serve the pad, with no change to any chosen parts.
fn Inventory.leftovers_serve(self, pad: Pad, chosen: [NetChoice], bill: Bill) -> Bool {
  claim result or not leftovers_would_serve(pad, chosen, bill, self)

  var room = all_the_room
  for at, other in chosen {
    invariant room == all_the_room or chosen[..at].any(seen => squared_pitch(pad, seen.pad) == room)

    distance = squared_distance(pad, other.pad)
    if other.receptacle.room() > distance { return false }
    room = min(room, distance)
  }

  fitting = @receptacles.filter(receptacle => receptacle.room() <= room)
  best_in_stock(@probes_for(pad), fitting, suitable_tips(pad.finish), bill) is not none
}

fn Inventory.probes_for(self, pad: Pad) -> List<Probe> {
  tips = suitable_tips(pad.finish)
  @probes.filter(probe => tips.has(probe.tip) and probe.tip_diameter < pad.diameter)
}

// The least room that any listed parts for the pad need, whatever their stock.
fn Inventory.least_room(self, pad: Pad) -> Room? {
  claim if result is some(room) { is_least_room(room, self, pad) }
  claim (result is not none) == lists_parts(self, pad, none)

  slimmest = slimmest_by_series(@probes_for(pad))
  @receptacles
    .filter(receptacle => holds_one(receptacle, slimmest))
    .map(receptacle => receptacle.room())
    .min()
}

// The diameter of each series' slimmest barrel, which saves trying every probe in a receptacle.
fn slimmest_by_series(probes: [Probe]) -> Map<Text, Mm> {
  claim every receptacle: Receptacle {
    holds_one(receptacle, result) == any probe in probes { holds(receptacle, probe) }
  }

  var slimmest = Map<Text, Mm>()
  for Probe { series, barrel_diameter, .. } in probes {
    slimmest[series] = min(slimmest.get(series) else barrel_diameter, barrel_diameter)
  }

  slimmest
}

fn holds_one(receptacle: Receptacle, slimmest: Map<Text, Mm>) -> Bool {
  slimmest.get(receptacle.series) is some(barrel) and barrel <= receptacle.diameter
}
