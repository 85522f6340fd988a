// Compares planning by nets with a slow planner that's written from NOTES.md, and from the
// sections "Planning by nets" and "Spare probes" of README.md.

import probe_catalog {
  BoardNet, Inventory, Mm, NetChoice, NetNeighbor, NetPlan, NetReason, Pad, PadId, Parts, ShortNet,
  SparePercent, Unprobed,
}
import random
import ../helpers { odd_inventory, random_pad, scarce_inventory }

// `order` has the nets' places, first to last.
data Model { inventory: Inventory, nets: List<BoardNet>, order: List<Int> }

fn Model.new(inventory: Inventory, nets: [BoardNet]) -> Model {
  spare =
    nets.map(net => net.pads.count(pad => inventory.plan([pad]).chosen.size == 1) - net.wanted)
  order = List.filled_by(nets.size, at => at).sorted_by(at => (-nets[at].priority, spare[at], at))
  Model { inventory, nets, order }
}

fn Model.pad(self, id: PadId) -> Pad { @nets[id.net].pads[id.index] }

fn Model.ids(self, net: Int) -> List<PadId> {
  List.filled_by(@nets[net].pads.size, index => PadId { net, index })
}

fn squared(a: Pad, b: Pad) -> Int { (a.x - b.x).units.pow(2) + (a.y - b.y).units.pow(2) }

fn pitch(a: Pad, b: Pad) -> Mm { Mm.units(squared(a, b).isqrt()) }

// The listed parts that would do for a pad among these others, best first.
fn Model.listed(self, pad: Pad, others: [Pad]) -> List<Parts> {
  tips = probe_catalog.suitable_tips(pad.finish)
  room = others.map(other => pitch(pad, other)).min()
  var listed = List<Parts>()
  for probe in @inventory.probes {
    if not tips.has(probe.tip) or probe.tip_diameter >= pad.diameter { continue }
    for receptacle in @inventory.receptacles {
      enters = probe.series == receptacle.series and probe.barrel_diameter <= receptacle.diameter
      fits = room is not some(least) or receptacle.footprint() <= least
      if enters and fits { listed.push(Parts { probe, receptacle }) }
    }
  }

  listed.sorted_by(
    it => (
      (-it.probe.barrel_diameter, tips.find(it.probe.tip) else 0, -it.probe.tip_diameter),
      it.probe.number[..],
      it.receptacle.footprint(),
      it.receptacle.number[..],
    )
  )
}

fn Model.is_too_close(self, a: PadId, b: PadId) -> Bool {
  @listed(@pad(a), [@pad(b)]).is_empty() or @listed(@pad(b), [@pad(a)]).is_empty()
}

// These pads take the best parts that are left, one after another.
fn Model.serve(self, ids: [PadId]) -> List<NetChoice>? {
  var served = List<NetChoice>()
  for id in ids {
    others = ids.filter(other => other != id).map(other => @pad(other))
    listed = @listed(@pad(id), others)
    Parts { probe, receptacle } = try listed.first_where(
      it => served.count(other => other.probe == it.probe) < it.probe.stock
        and served.count(other => other.receptacle == it.receptacle) < it.receptacle.stock
    )
    served.push(NetChoice { id, pad: @pad(id), probe, receptacle })
  }

  served
}

// Returns all the probes with this pad added, if it's open.
fn Model.with_pad(self, probes: [NetChoice], id: PadId) -> List<NetChoice>? {
  if probes.any(other => other.id == id) { return none }
  ids = probes.map(other => other.id) + [id]
  @serve(ids.sorted_by(it => (@order.find(it.net) else 0, it.index))) else @serve(ids)
}

fn Model.with_widest(self, probes: [NetChoice], net: Int) -> List<NetChoice>? {
  var best: (Mm, List<NetChoice>)? = none
  for id in @ids(net) {
    after = @with_pad(probes, id) else continue
    barrel = after.filter(choice => choice.id == id)[0].probe.barrel_diameter
    if best is not some((widest, _)) or barrel > widest { best = (barrel, after) }
  }

  best.map(((_, after)) => after)
}

fn Model.with_move(self, probes: [NetChoice], net: Int) -> List<NetChoice>? {
  for id in @ids(net) {
    if probes.any(other => other.id == id) { continue }
    [moved] = probes.filter(other => @is_too_close(id, other.id)) else continue
    between = @with_pad(probes.filter(other => other != moved), id) else continue
    if @with_widest(between, moved.id.net) is some(after) { return after }
  }

  none
}

fn Model.with_next_probe(self, probes: [NetChoice]) -> List<NetChoice>? {
  for net in @order {
    if got(probes, net) == @nets[net].wanted { continue }
    if (@with_widest(probes, net) else @with_move(probes, net)) is some(after) { return after }
  }

  none
}

fn got(probes: [NetChoice], net: Int) -> Int { probes.count(choice => choice.id.net == net) }

fn Model.reason(self, id: PadId, chosen: [NetChoice]) -> NetReason {
  if got(chosen, id.net) == @nets[id.net].wanted { return :not_needed }
  match @inventory.plan([@pad(id)]).unserved.first()?.reason {
    some(:no_suitable_tip) => return :no_suitable_tip
    some(:pad_too_small(narrowest)) => return :pad_too_small(narrowest)
    some(:no_receptacle) => return :no_receptacle
    else => {}
  }

  near = chosen
    .filter(other => @is_too_close(id, other.id))
    .sorted_by(other => squared(@pad(id), other.pad))
  nearest = near.first() else return :out_of_stock
  :too_close(NetNeighbor { id: nearest.id, pitch: pitch(@pad(id), nearest.pad) })
}

// Adds one spare at a time, until a probe has its percentage or there are no more of it.
fn Model.spares(self, chosen: [NetChoice], percent: Int) -> Map<Text, Int> {
  var spares = Map<Text, Int>()
  for probe in @inventory.probes {
    count = chosen.count(choice => choice.probe == probe)
    var spare = 0
    while 100 * spare < percent * count and count + spare < probe.stock { spare += 1 }
    if spare > 0 { spares[probe.number] = spare }
  }

  spares
}

fn Model.plan(self, spare_percent: Int = 0) -> NetPlan {
  var probes = List<NetChoice>()
  while @with_next_probe(probes) is some(after) { probes = after }

  var plan = NetPlan {}
  plan.chosen = probes.sorted_by(choice => (choice.id.net, choice.id.index))
  for choice in plan.chosen {
    plan.bill.probes.increment(choice.probe.number)
    plan.bill.receptacles.increment(choice.receptacle.number)
  }

  for number, spare in @spares(plan.chosen, spare_percent) { plan.bill.probes[number] += spare }

  for net, BoardNet { name, wanted, .. } in @nets {
    if got(probes, net) < wanted {
      plan.short.push(ShortNet { net, name, wanted, got: got(probes, net) })
    }

    for id in @ids(net) {
      if probes.any(choice => choice.id == id) { continue }
      plan.unserved.push(Unprobed { id, pad: @pad(id), reason: @reason(id, plan.chosen) })
    }
  }

  plan
}

fn crowded_nets(edit rng: random.Rng, most_nets: Int = 10) -> List<BoardNet> {
  side = 3 + rng.below(most_nets)
  List.filled_by(1 + rng.below(most_nets), at => BoardNet {
    name: "N{at % 3}",
    pads: List.filled_by(rng.below(5), _ => random_pad(edit rng, side)),
    wanted: 1 + rng.below(3) * rng.below(2),
    priority: rng.below(3) - 1,
  })
}

type Supply = ample | scarce | odd_and_ample | odd_and_scarce

fn Supply.inventory(self, edit rng: random.Rng) -> Inventory {
  match self {
    :ample => probe_catalog.sample_inventory()
    :scarce => scarce_inventory(edit rng, most_receptacles: 5)
    :odd_and_ample => odd_inventory(edit rng, 100)
    :odd_and_scarce => odd_inventory(edit rng, 3)
  }
}

test "a plan by nets is the slow planner's" (seed: u32) {
  var rng = random.new(seed)
  for supply in Supply.all {
    inventory = supply.inventory(edit rng)
    nets = crowded_nets(edit rng)
    expect inventory.plan_by_nets(nets) == Model(inventory, nets).plan()
  }
}

// Earlier sharings are only recorded once many pads have been tried.
test "a plan of more nets than the stock can serve is the slow planner's" (seed: u32) {
  var rng = random.new(seed)
  inventory = odd_inventory(edit rng, 5)
  nets = crowded_nets(edit rng, most_nets: 30)
  expect inventory.plan_by_nets(nets) == Model(inventory, nets).plan()
}

test "a plan with spares is the slow planner's" (seed: u32, percent: SparePercent) {
  var rng = random.new(seed)
  for supply in Supply.all {
    model = Model(supply.inventory(edit rng), crowded_nets(edit rng))
    plan = model.inventory.plan_by_nets(model.nets, percent)
    expect plan == model.plan(percent) and plan.spares() == model.spares(plan.chosen, percent)
  }
}

test "a net gets no fewer probes than it does without the nets of lower priority" (seed: u32) {
  var rng = random.new(seed)
  for supply in Supply.all {
    inventory = supply.inventory(edit rng)
    nets = crowded_nets(edit rng)
    plan = inventory.plan_by_nets(nets)
    for lowest in 0..=1 {
      kept = List.filled_by(nets.size, at => at).filter(at => nets[at].priority >= lowest)
      without = inventory.plan_by_nets(kept.map(at => nets[at]))
      for at, net in kept { expect got(plan.chosen, net) >= got(without.chosen, at) }
    }
  }
}

// Whether any sharing of the sample catalog would serve all these pads. A pad that a series fits
// can also take each slimmer one, so it's enough to count the pads that need the slimmest few.
fn sample_could_serve(pads: [Pad], stock: Int) -> Bool {
  series: [(Mm, Mm)] = [(1.27, 0.4), (1.905, 0.6), (2.54, 0.9)]
  fitting = pads.map(
    pad => series.count(
      ((least, tip)) => tip < pad.diameter and pads.count(other => pitch(pad, other) < least) == 1
    )
  )
  [0, 1, 2, 3].all(few => fitting.count(count => count <= few) <= few * stock)
}

test "no sharing of the sample catalog would serve another pad of a short net" (seed: u32) {
  var rng = random.new(seed)
  stock = each(1, 2, 3, 10_000)
  plan = probe_catalog.sample_inventory(stock).plan_by_nets(crowded_nets(edit rng))
  probed = plan.chosen.map(choice => choice.pad)
  expect sample_could_serve(probed, stock)
  for refusal in plan.unserved {
    expect refusal.reason == :not_needed or not sample_could_serve(probed + [refusal.pad], stock)
  }
}
