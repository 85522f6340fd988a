// The parts in stock, ranked once, so that planning by nets can try many layouts quickly.

part of probe_catalog

// A part's place among the inventory's probes, followed by its receptacles.
type PartId = Size

// A probe and a receptacle that holds it. `rank` is the probe's place among all that suit the
// finish, and `room` is the least that they fit.
data Pairing { probe: PartId, receptacle: PartId, rank: Size, barrel: Mm, room: Room }

// For each finish, `series` is in the order of their best probes, and `bounds` has each usable
// part's bound.
type Shelf { series: List<List<Series>>, bounds: List<List<Bound?>>, stock: Stock }

// One series' probes for a finish, and its receptacles. Both are best first, in the order that
// `choose` would take them. They aren't paired in advance, since there can be millions of pairings.
type Series { probes: List<ShelvedProbe>, receptacles: List<ShelvedReceptacle>, bound: Bound }

data ShelvedProbe { id: PartId, rank: Size, tip: Mm, barrel: Mm }
data ShelvedReceptacle { id: PartId, diameter: Mm, room: Room }

// No pairing of a series, or with a part, has a lower rank, a narrower tip or less room than this.
data Bound { rank: Size, tip: Mm, room: Room }

// How many of each part there are.
type Stock { counts: List<Size> }

fn Shelf.new(inventory: Inventory) -> Shelf {
  counts = inventory.probes.map(probe => probe.stock)
    + inventory.receptacles.map(receptacle => receptacle.stock)
  receptacles = ranked_receptacles(inventory)
  series = Finish.all.map(finish => ranked_series(inventory, suitable_tips(finish), receptacles))
  bounds = series.map(ranked => bounds_by_part(ranked, counts.size))
  Shelf { series, bounds, stock: Stock { counts } }
}

// Each series' receptacles, slimmest first.
fn ranked_receptacles(inventory: Inventory) -> Map<Text, List<ShelvedReceptacle>> {
  receptacles = with_places(inventory.receptacles)
    .filter(((_, receptacle)) => receptacle.stock > 0)
    .sorted_by(((_, receptacle)) => (receptacle.footprint(), receptacle.number[..]))

  var by_series = Map<Text, List<ShelvedReceptacle>>()
  for (at, receptacle) in receptacles {
    by_series.get_or_insert(receptacle.series, []).push(ShelvedReceptacle {
      id: inventory.probes.size + at,
      diameter: receptacle.diameter,
      room: receptacle.room(),
    })
  }

  by_series
}

fn ranked_series(
  inventory: Inventory,
  tips: [TipStyle],
  receptacles: Map<Text, List<ShelvedReceptacle>>,
) -> List<Series> {
  probes = with_places(inventory.probes)
    .filter(((_, probe)) => probe.stock > 0 and tips.has(probe.tip))
    .sorted_by(((_, probe)) => probe_sort_key(probe, tips))

  var by_name = Map<Text, Series>()
  for rank, (id, probe) in probes {
    holders = receptacles.get(probe.series) else continue
    slimmest = holders.first() else panic("a series is only added with a receptacle")
    tip = probe.tip_diameter
    edit series = by_name.get_or_insert_by(probe.series, () => Series {
      probes: [],
      receptacles: holders,
      bound: Bound { rank, tip, room: slimmest.room },
    })

    series.probes.push(ShelvedProbe { id, rank, tip, barrel: probe.barrel_diameter })
    series.bound.tip = min(series.bound.tip, tip)
  }

  by_name.values()
}

fn bounds_by_part(ranked: [Series], parts: Size) -> List<Bound?> {
  var bounds = List<Bound?>.filled(parts, none)
  for series in ranked {
    for probe in series.probes {
      edit bound = bounds.get(probe.id) else panic("each part has a place")
      bound = Bound { ..series.bound, rank: probe.rank, tip: probe.tip }
    }

    for receptacle in series.receptacles {
      edit bound = bounds.get(receptacle.id) else panic("each part has a place")
      bound = Bound { ..series.bound, room: receptacle.room }
    }
  }

  bounds
}

fn with_places<T: Owned + Copy>(items: [T]) -> List<(Size, T)> {
  List.filled_by(items.size, at => (at, items[at]))
}

// Returns the pad's best pairing that fits `room` and is in `stock`. A caller that knows that the
// first few ranks won't do can skip them.
fn Shelf.best(self, pad: Pad, room: Room, stock: Stock, skip: Size = 0) -> Pairing? {
  ranked = @series.get(Int(pad.finish)) else panic("each finish has its series")
  var best: Pairing? = none
  for series in ranked {
    if best is some(so_far) and so_far.rank < series.bound.rank { break }
    if not series.bound.fits(pad, room) { continue }

    pairing = series.best(pad, room, stock, skip) else continue
    if best is not some(so_far) or pairing.rank < so_far.rank { best = pairing }
  }

  best
}

fn Shelf.best_alone(self, pad: Pad) -> Pairing? { @best(pad, all_the_room, @stock) }

// Returns false if the pad has no pairing with this part that's better than `pairing`.
fn Shelf.may_beat(self, id: PartId, pairing: Pairing, pad: Pad, room: Room) -> Bool {
  bounds = @bounds.get(Int(pad.finish)) else panic("each finish has its bounds")
  bound = bounds.get(id) else panic("each part has a place")
  bound is some(least) and least.rank <= pairing.rank and least.fits(pad, room)
}

fn Bound.fits(self, pad: Pad, room: Room) -> Bool { @tip < pad.diameter and @room <= room }

fn Series.best(self, pad: Pad, room: Room, stock: Stock, skip: Size) -> Pairing? {
  widest = @widest_held(room, stock)
  held = @probes[@probes.partition_point(each => each.rank < skip or each.barrel > widest)..]
  ShelvedProbe { id, rank, barrel, .. } =
    try held.first_where(each => each.tip < pad.diameter and stock.has(each.id))
  receptacle = @receptacles.first_where(each => barrel <= each.diameter and stock.has(each.id))
    else panic("a receptacle that holds the barrel is in stock")
  Pairing { probe: id, receptacle: receptacle.id, rank, barrel, room: receptacle.room }
}

// A probe has a receptacle that fits `room` and is in `stock` just if its barrel is no wider than
// this.
fn Series.widest_held(self, room: Room, stock: Stock) -> Mm {
  first = @probes.first() else panic("a series is only added with a probe")
  var widest: Mm = 0
  for receptacle in @receptacles {
    if receptacle.room > room or widest >= first.barrel { break }
    if stock.has(receptacle.id) { widest = max(widest, receptacle.diameter) }
  }

  widest
}

// The search calls these three for every probed pad in every try, so even a development build has
// to inline them.
inline fn Stock.count(self, id: PartId) -> edit Size {
  @counts.get(id) else panic("each part has a place")
}

inline fn Stock.has(self, id: PartId) -> Bool { @count(id) > 0 }

// Takes one of each part, or else returns false and takes neither.
inline fn Stock.try_remove(edit self, pairing: Pairing) -> Bool {
  receptacles = @count(pairing.receptacle)
  if receptacles == 0 { return false }
  edit probes = @count(pairing.probe)
  if probes == 0 { return false }
  probes -= 1
  @count(pairing.receptacle) = receptacles - 1
  true
}
