// Plans a fixture by nets: gives the picked pads their parts, and each other pad its reason.

part of probe_catalog

// Pads that are joined, so that any of them would do. The name is only a label. `wanted` is the
// number of probes, and a higher priority goes first. Stet's own `Net` is the network.
pub data BoardNet { name: Text, pads: List<Pad>, wanted: AtLeastOne = 1, priority: Int = 0 }

// `net` is a net's place in the list that was planned, and `index` is a pad's place in that net.
pub data PadId { net: Size, index: Size }

// A probed pad, and the distance to its center, rounded down.
pub data NetNeighbor { id: PadId, pitch: Mm }

// Why a pad has no probe. It's the first of these that applies. It's apart from `Reason`, whose
// users match every case.
pub type NetReason =
  // The pad's net has all of its probes.
  | not_needed
  // These three mean what they do in `Reason`.
  | no_suitable_tip
  | pad_too_small(Mm)
  | no_receptacle
  // No listed parts for this pad, or none for that probed pad, fit the pitch between the two.
  | too_close(NetNeighbor)
  // Parts that would do are listed, but too few are left for this pad and its probed neighbors.
  | out_of_stock

pub data NetChoice { id: PadId, pad: Pad, probe: Probe, receptacle: Receptacle }
pub data Unprobed { id: PadId, pad: Pad, reason: NetReason }

// A net that got fewer probes than it wanted. `net` is its place in the list that was planned.
pub data ShortNet { net: Size, name: Text, wanted: Int, got: Int }

// Each list is in the order given.
pub data NetPlan {
  chosen: List<NetChoice> = [],
  unserved: List<Unprobed> = [],
  bill: Bill = Bill {},
  short: List<ShortNet> = [],
}

// Picks pads for the nets on one side of a board, and chooses their parts. It makes no queries, and
// reserves nothing.
pub fn Inventory.plan_by_nets(self, nets: [BoardNet]) -> NetPlan uses nothing {
  claim every a in result.chosen {
    every b in result.chosen { a.id == b.id or not overlap(as_choice(a), as_choice(b)) }
  }

  claim every choice in result.chosen { choice.probe.tip_diameter < choice.pad.diameter }
  claim every choice in result.chosen { barrel_fits_among(choice, result.chosen) }
  claim has_right_parts(result.chosen, result.bill, self, nets)
  claim every refusal in result.unserved {
    is_explained(refusal, result.chosen, result.bill, self, nets)
  }

  claim every id: PadId {
    answers_for_pad(result.chosen, result.unserved, id) == if is_in(id, nets) { 1 } else { 0 }
  }

  claim every at, net in nets { probes_of_net(result.chosen, at) <= net.wanted }
  claim lists_short_nets(result.short, result.chosen, nets)
  claim is_in_order(result.chosen.map(choice => choice.id))
  claim is_in_order(result.unserved.map(refusal => refusal.id))

  plan = @plan_probing(nets, pick_pads(self, nets))
  prove every a in plan.chosen {
    every b in plan.chosen { a.id == b.id or not overlap(as_choice(a), as_choice(b)) }
  } by {
    if a.id != b.id {
      halves_fit(span(a.receptacle), span(b.receptacle), squared_pitch(a.pad, b.pad))
    }
  }

  plan
}

// Makes the plan in which just these pads are probed, and take their parts in this order.
fn Inventory.plan_probing(self, nets: [BoardNet], picked: [PadId]) -> NetPlan {
  claim has_right_parts(result.chosen, result.bill, self, nets)
  claim every refusal in result.unserved {
    is_explained(refusal, result.chosen, result.bill, self, nets)
  }

  claim every id: PadId {
    answers_for_pad(result.chosen, result.unserved, id) == if is_in(id, nets) { 1 } else { 0 }
  }

  claim every at, net in nets { probes_of_net(result.chosen, at) <= net.wanted }
  claim lists_short_nets(result.short, result.chosen, nets)
  claim is_in_order(result.chosen.map(choice => choice.id))
  claim is_in_order(result.unserved.map(refusal => refusal.id))

  (chosen, bill) = @give_parts(nets, picked)
  least_rooms = chosen.map(choice => @least_room(choice.pad) else panic("a probed pad has parts"))

  var unserved = List<Unprobed>(), short = List<ShortNet>()
  for at, net in nets {
    got = chosen.count(choice => choice.id.net == at)
    if got > net.wanted { panic("no net is picked more pads than it wants") }
    if got < net.wanted {
      short.push(ShortNet { net: at, name: net.name, wanted: net.wanted, got })
    }

    for index, pad in net.pads {
      invariant every refusal in unserved { is_explained(refusal, chosen, bill, self, nets) }
      invariant every id: PadId {
        unserved.count(refusal => refusal.id == id)
          == if is_in(id, nets)
              and is_before(id, at, index)
              and not chosen.any(choice => choice.id == id) {
                1
              } else {
                0
              }
      }

      invariant every refusal in unserved { is_before(refusal.id, at, index) }
      invariant is_in_order(unserved.map(refusal => refusal.id))

      id = PadId { net: at, index }
      if chosen.any(choice => choice.id == id) { continue }
      reason: NetReason = if got == net.wanted {
        :not_needed
      } else {
        @why_unprobed(pad, chosen, least_rooms, bill)
      }

      unserved.push(Unprobed { id, pad, reason })
    }
  }

  NetPlan { chosen, unserved, bill, short }
}

// Each picked pad in turn takes its best parts. They're returned in the order given.
fn Inventory.give_parts(self, nets: [BoardNet], picked: [PadId]) -> (List<NetChoice>, Bill) {
  claim has_right_parts(result.0, result.1, self, nets)
  claim every id: PadId { result.0.count(choice => choice.id == id) <= 1 }
  claim is_in_order(result.0.map(choice => choice.id))

  pads = picked.map(id => find_pad(nets, id) else panic("only the nets' pads are picked"))
  var chosen = List<NetChoice>(), bill = Bill {}
  for at, id in picked {
    invariant chosen.size == at
    invariant every done, choice in chosen {
      choice.id == picked[done]
        and choice.pad == pads[done]
        and is_listed(choice, self, nets)
        and fits_pitch(choice.receptacle, nearest_neighbor(pads, done))
    }

    invariant every done, choice in chosen {
      has_none_better_left(self, parts_of(choice), choice.pad, nearest_neighbor(pads, done), bill)
    }

    invariant every each: PadId { chosen.count(choice => choice.id == each) <= 1 }
    invariant bill_lists(bill, chosen) and is_in_stock(bill, self)

    Parts { probe, receptacle } = choose(self, pads[at], nearest_neighbor(pads, at), bill) catch _ {
      panic("every picked pad can have parts")
    }

    prove every done, choice in chosen { choice.id != id } by {
      fits_each_distance(receptacle, pads, at, done)
    }

    bill.probes.increment(probe.number)
    bill.receptacles.increment(receptacle.number)
    chosen.push(NetChoice { id, pad: pads[at], probe, receptacle })
  }

  prove every choice in chosen { is_best_fit(choice, chosen, bill, self) } by {
    best_for_nearest_is_best_fit(chosen.find(choice) else 0, chosen, pads, bill, self, nets)
  }

  spec served = chosen
  chosen.sort_by(choice => (choice.id.net, choice.id.index))
  prove every choice in chosen { is_best_fit(choice, chosen, bill, self) } by {
    order_is_ignored(choice, served, chosen, bill, self)
  }

  (chosen, bill)
}

fn find_pad(nets: [BoardNet], id: PadId) -> Pad? { (try nets.get(id.net)).pads.get(id.index) }

// The reason for a pad whose net is short. `least_rooms` has one for each of the chosen pads.
fn Inventory.why_unprobed(
  self,
  pad: Pad,
  chosen: [NetChoice],
  least_rooms: [Int],
  bill: Bill,
) -> NetReason {
  require least_rooms.size == chosen.size
  proved require every at, other in chosen { is_least_room(least_rooms[at], self, other.pad) }
  proved require every other in chosen { has_parts(other, self) }
  proved require is_in_order(chosen.map(choice => choice.id))

  claim is_first_reason(result, pad, chosen, self)
  claim not leftovers_would_serve(pad, chosen, bill, self)

  least = @least_room(pad) else return @why_no_parts(pad)
  rooms = least_rooms.map(room => max(room, least))
  prove every at, other in chosen {
    clash(pad, other.pad, self) == (squared_pitch(pad, other.pad) < rooms[at])
  }

  if nearest_within(pad, chosen, rooms) is some(at) {
    pitch = Mm.units(squared_distance(pad, chosen[at].pad).isqrt())
    prove every other in chosen {
      not clash(pad, other.pad, self) or not is_nearer(other, chosen[at], pad)
    }

    return :too_close(NetNeighbor { id: chosen[at].id, pitch })
  }

  if @leftovers_serve(pad, chosen, bill) { panic("no net is left short of an open pad") }
  :out_of_stock
}

// Finds the nearest chosen pad that's closer than its entry in `rooms`, and of equals the first.
fn nearest_within(pad: Pad, chosen: [NetChoice], rooms: [Int]) -> Size? {
  require rooms.size == chosen.size

  claim if result is some(at) {
    at < chosen.size and squared_pitch(pad, chosen[at].pad) < rooms[at]
  }

  claim every index, other in chosen {
    if squared_pitch(pad, other.pad) < rooms[index] {
      result is some(at)
        and (squared_pitch(pad, chosen[at].pad), at) <= (squared_pitch(pad, other.pad), index)
    }
  }

  distances = chosen.map(other => squared_distance(pad, other.pad))
  List
    .filled_by(chosen.size, at => at)
    .filter(at => distances[at] < rooms[at])
    .min_by(at => (distances[at], at))
}

// The reason for a pad that no listed parts would do for, even if it were alone.
fn Inventory.why_no_parts(self, pad: Pad) -> NetReason {
  claim result is :no_suitable_tip | :pad_too_small(_) | :no_receptacle
  claim is_first_reason(result, pad, [], self)

  _ = choose(self, pad, none, Bill {}) catch reason {
    match reason {
      :no_suitable_tip => return :no_suitable_tip
      :pad_too_small(narrowest) => return :pad_too_small(narrowest)
      :no_receptacle => return :no_receptacle
      :too_close(_) | :out_of_stock => panic("no parts are listed for this pad")
    }
  }

  panic("no parts are listed for this pad")
}

// Whether parts that the bill leaves would serve the pad, with no change to any chosen parts.
fn Inventory.leftovers_serve(self, pad: Pad, chosen: [NetChoice], bill: Bill) -> Bool {
  claim result or not leftovers_would_serve(pad, chosen, bill, self)

  var room = all_the_room
  for at, other in chosen {
    invariant room == all_the_room or chosen[..at].any(seen => squared_pitch(pad, seen.pad) == room)

    distance = squared_distance(pad, other.pad)
    if other.receptacle.room() > distance { return false }
    room = min(room, distance)
  }

  fitting = @receptacles.filter(receptacle => receptacle.room() <= room)
  best_in_stock(@probes_for(pad), fitting, suitable_tips(pad.finish), bill) is not none
}

fn Inventory.probes_for(self, pad: Pad) -> List<Probe> {
  tips = suitable_tips(pad.finish)
  @probes.filter(probe => tips.has(probe.tip) and probe.tip_diameter < pad.diameter)
}

// The least room that any listed parts for the pad need, whatever their stock.
fn Inventory.least_room(self, pad: Pad) -> Int? {
  claim if result is some(room) { is_least_room(room, self, pad) }
  claim (result is not none) == lists_parts(self, pad, none)

  slimmest = slimmest_by_series(@probes_for(pad))
  @receptacles
    .filter(receptacle => holds_one(receptacle, slimmest))
    .map(receptacle => receptacle.room())
    .min()
}

// The diameter of each series' slimmest barrel, which saves trying every probe in a receptacle.
fn slimmest_by_series(probes: [Probe]) -> Map<Text, Mm> {
  claim every receptacle: Receptacle {
    holds_one(receptacle, result) == any probe in probes { holds(receptacle, probe) }
  }

  var slimmest = Map<Text, Mm>()
  for Probe { series, barrel_diameter, .. } in probes {
    slimmest[series] = min(slimmest.get(series) else barrel_diameter, barrel_diameter)
  }

  slimmest
}

fn holds_one(receptacle: Receptacle, slimmest: Map<Text, Mm>) -> Bool {
  slimmest.get(receptacle.series) is some(barrel) and barrel <= receptacle.diameter
}
