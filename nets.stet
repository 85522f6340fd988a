// Plans a fixture by nets: gives the picked pads their parts, and each other pad its reason.

part of probe_catalog

// Pads that are joined, so that any of them would do. The name is only a label. `wanted` is the
// number of probes, and a higher priority goes first. Stet's own `Net` is the network.
pub data BoardNet { name: Text, pads: List<Pad>, wanted: AtLeastOne = 1, priority: Int = 0 }

// `net` is a net's place in the list that was planned, and `index` is a pad's place in that net.
pub data PadId { net: Size, index: Size }

// A probed pad, and the distance to its center, rounded down.
pub data NetNeighbor { id: PadId, pitch: Mm }

// Why a pad has no probe. It's the first of these that applies. It's apart from `Reason`, whose
// users match every case.
pub type NetReason =
  // The pad's net has all of its probes.
  | not_needed
  // These three mean what they do in `Reason`.
  | no_suitable_tip
  | pad_too_small(Mm)
  | no_receptacle
  // No listed parts for this pad, or none for that probed pad, fit the pitch between the two.
  | too_close(NetNeighbor)
  // Parts that would do are listed, but too few are left for this pad and its probed neighbors.
  | out_of_stock

pub data NetChoice { id: PadId, pad: Pad, probe: Probe, receptacle: Receptacle }
pub data Unprobed { id: PadId, pad: Pad, reason: NetReason }

// A net that got fewer probes than it wanted. `net` is its place in the list that was planned.
pub data ShortNet { net: Size, name: Text, wanted: Int, got: Int }

// Each list is in the order given.
pub data NetPlan {
  chosen: List<NetChoice> = [],
  unserved: List<Unprobed> = [],
  bill: Bill = Bill {},
  short: List<ShortNet> = [],
}

// Picks pads for the nets on one side of a board, and chooses their parts. It makes no queries, and
// reserves nothing.
pub fn Inventory.plan_by_nets(self, nets: [BoardNet], spare_percent: SparePercent = 0) -> NetPlan
    uses nothing {
  // Spares change nothing but the bill. What's left for a pad is judged before they're taken out.
  spec bare = @plan_probing(nets, pick_pads(self, nets))

  claim identical(result, NetPlan { ..bare, bill: result.bill })
  claim every a in result.chosen {
    every b in result.chosen {
      a.id == b.id or not overlap(a.receptacle, a.pad, b.receptacle, b.pad)
    }
  }

  claim every choice in result.chosen { choice.probe.tip_diameter < choice.pad.diameter }
  claim every choice in result.chosen { barrel_fits_among(choice, result.chosen) }
  claim has_right_parts(result.chosen, bare.bill, self, nets)
  claim every refusal in result.unserved {
    is_explained(refusal, result.chosen, bare.bill, self, nets)
  }

  claim every id: PadId {
    answers_for_pad(result.chosen, result.unserved, id) == if is_in(id, nets) { 1 } else { 0 }
  }

  claim every at, net in nets { probes_of_net(result.chosen, at) <= net.wanted }
  claim lists_short_nets(result.short, result.chosen, nets)
  claim is_in_order(result.chosen.map(choice => choice.id))
  claim is_in_order(result.unserved.map(refusal => refusal.id))

  claim has_spares_due(result.bill, bare.bill, self, spare_percent)
  claim every number: Text {
    probes_in(result.bill, number)
      == result.chosen.count(choice => choice.probe.number == number)
        + (result.spares().get(number) else 0)
  }

  claim is_in_stock(result.bill, self)

  var plan = @plan_probing(nets, pick_pads(self, nets))
  prove every a in plan.chosen {
    every b in plan.chosen {
      a.id == b.id or not overlap(a.receptacle, a.pad, b.receptacle, b.pad)
    }
  }

  @add_spares(edit plan.bill, spare_percent)
  plan
}

// Makes the plan in which just these pads are probed, and take their parts in this order.
fn Inventory.plan_probing(self, nets: [BoardNet], picked: [PadId]) -> NetPlan {
  claim has_right_parts(result.chosen, result.bill, self, nets)
  claim every refusal in result.unserved {
    is_explained(refusal, result.chosen, result.bill, self, nets)
  }

  claim every id: PadId {
    answers_for_pad(result.chosen, result.unserved, id) == if is_in(id, nets) { 1 } else { 0 }
  }

  claim every at, net in nets { probes_of_net(result.chosen, at) <= net.wanted }
  claim lists_short_nets(result.short, result.chosen, nets)
  claim is_in_order(result.chosen.map(choice => choice.id))
  claim is_in_order(result.unserved.map(refusal => refusal.id))

  (chosen, bill) = @give_parts(nets, picked)
  least_rooms = chosen.map(choice => @least_room(choice.pad) else panic("a probed pad has parts"))

  var unserved = List<Unprobed>(), short = List<ShortNet>()
  for at, net in nets {
    got = chosen.count(choice => choice.id.net == at)
    if got > net.wanted { panic("no net is picked more pads than it wants") }
    if got < net.wanted {
      short.push(ShortNet { net: at, name: net.name, wanted: net.wanted, got })
    }

    for index, pad in net.pads {
      invariant every refusal in unserved { is_explained(refusal, chosen, bill, self, nets) }
      invariant every id: PadId {
        unserved.count(refusal => refusal.id == id)
          == if is_in(id, nets)
              and is_before(id, at, index)
              and not chosen.any(choice => choice.id == id) {
                1
              } else {
                0
              }
      }

      invariant every refusal in unserved { is_before(refusal.id, at, index) }
      invariant is_in_order(unserved.map(refusal => refusal.id))

      id = PadId { net: at, index }
      if chosen.any(choice => choice.id == id) { continue }
      reason: NetReason = if got == net.wanted {
        :not_needed
      } else {
        @why_unprobed(pad, chosen, least_rooms, bill)
      }

      unserved.push(Unprobed { id, pad, reason })
    }
  }

  NetPlan { chosen, unserved, bill, short }
}

// The picked pads take their best parts, one after another. They're returned in the order given.
fn Inventory.give_parts(self, nets: [BoardNet], picked: [PadId]) -> (List<NetChoice>, Bill) {
  claim has_right_parts(result.0, result.1, self, nets)
  claim every id: PadId { result.0.count(choice => choice.id == id) <= 1 }
  claim is_in_order(result.0.map(choice => choice.id))

  pads = picked.map(id => find_pad(nets, id) else panic("only the nets' pads are picked"))
  var chosen = List<NetChoice>(), bill = Bill {}
  for at, id in picked {
    invariant chosen.size == at
    invariant every done, choice in chosen {
      choice.id == picked[done]
        and choice.pad == pads[done]
        and is_listed(choice, self, nets)
        and fits_pitch(choice.receptacle, nearest_neighbor(pads, done))
    }

    invariant every done, choice in chosen {
      has_none_better_left(self, choice.parts(), choice.pad, nearest_neighbor(pads, done), bill)
    }

    invariant every each: PadId { chosen.count(choice => choice.id == each) <= 1 }
    invariant bill_lists(bill, chosen.map(choice => choice.parts())) and is_in_stock(bill, self)

    Parts { probe, receptacle } = choose(self, pads[at], nearest_neighbor(pads, at), bill) catch _ {
      panic("every picked pad can have parts")
    }

    prove every done, choice in chosen { choice.id != id } by {
      fits_each_distance(receptacle, pads, at, done)
    }

    bill.probes.increment(probe.number)
    bill.receptacles.increment(receptacle.number)
    chosen.push(NetChoice { id, pad: pads[at], probe, receptacle })
  }

  prove every choice in chosen { is_best_fit(choice, chosen, bill, self) } by {
    best_for_nearest_is_best_fit(chosen.find(choice) else 0, chosen, pads, bill, self, nets)
  }

  spec served = chosen
  chosen.sort_by(choice => (choice.id.net, choice.id.index))
  prove every choice in chosen { is_best_fit(choice, chosen, bill, self) } by {
    order_is_ignored(choice, served, chosen, bill, self)
  }

  (chosen, bill)
}

fn find_pad(nets: [BoardNet], id: PadId) -> Pad? { (try nets.get(id.net)).pads.get(id.index) }
