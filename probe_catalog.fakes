// What the tests of this package's users need. Nothing here is in a build.

import rate_limit

// A test that says `with probe_catalog` gets a well-stocked catalog, and a pace to match.
with Catalog = replaceable(FakeCatalog {}), Pace = replaceable(stated_rate(5, 1s))

// A catalog that lists `inventory`, a few parts to a page. A test may change its fields.
pub shared data FakeCatalog {
  inventory: Inventory = sample_inventory(),
  page_size: AtLeastOne = 4,
  // If there's a limit, queries beyond it are throttled.
  limit: rate_limit.WindowLimit? = none,
  // When each query that counts against the limit arrived. A `rate_limit.Window` isn't exact at a
  // high rate, and would throttle a client that keeps to it.
  counted: List<MonotonicTime> = [],
  // When each query arrived, and how many of them were throttled.
  queries: List<MonotonicTime> = [],
  throttled: Int = 0,
}

// A catalog that has only `left` of each part, so that it runs out partway through a board.
pub fn out_of_stock_catalog(left: Size = 0) -> FakeCatalog {
  FakeCatalog { inventory: sample_inventory(stock: left) }
}

// A catalog that answers only so many queries in any period, and tells the others how long to wait.
// With 0 queries, it throttles them all.
pub fn throttling_catalog(queries: u16, per: Duration) -> FakeCatalog {
  FakeCatalog { limit: rate_limit.WindowLimit { n: queries, per } }
}

pub FakeCatalog is Catalog {
  fn probes(edit self, cursor: Text?) -> Catalog.probes {
    if @count_query() is :wait(delay) { return :ok(:throttled(delay)) }
    :ok(fake_page(@inventory.probes, cursor, @page_size))
  }

  fn receptacles(edit self, cursor: Text?) -> Catalog.receptacles {
    if @count_query() is :wait(delay) { return :ok(:throttled(delay)) }
    :ok(fake_page(@inventory.receptacles, cursor, @page_size))
  }
}

fn FakeCatalog.count_query(edit self) -> rate_limit.Decision {
  now = Clock.monotonic()
  @queries.push(now)
  limit = @limit else return :allowed
  @counted.retain(time => now - time < limit.per)
  if @counted.size < limit.n {
    @counted.push(now)
    return :allowed
  }

  @throttled += 1
  if limit.n == 0 { return :wait(rate_limit.impossible_wait) }
  :wait(@counted[@counted.size - limit.n] + limit.per - now)
}

// Sells all of one part to someone else. The number has to be listed, so a typo isn't missed.
pub fn FakeCatalog.sell_out(edit self, number: Str) {
  require @inventory.probes.any(probe => probe.number == number)
    or @inventory.receptacles.any(receptacle => receptacle.number == number)

  var probes = @inventory.probes, receptacles = @inventory.receptacles
  for edit probe in probes {
    if probe.number == number { probe.stock = 0 }
  }

  for edit receptacle in receptacles {
    if receptacle.number == number { receptacle.stock = 0 }
  }

  @inventory = Inventory(probes, receptacles)
}

// The most queries that arrived in any period of this length.
pub fn FakeCatalog.most_queries_in(self, period: Duration) -> Int {
  @queries.map(start => @queries.count(time => start <= time < start + period)).max() else 0
}

// A cursor is the position of its page's first item.
fn fake_page<Item: Owned + Copy>(items: [Item], cursor: Text?, size: AtLeastOne) -> Answer<Item> {
  start = (cursor else "0").to_int() else return :refused("no such page")
  if not (0 <= start <= items.size) { return :refused("no such page") }

  end = start + min(size, items.size - start)
  :page(Page { items: copy items[start..end], next: if end < items.size { "{end}" } else { none } })
}

// A small range of made-up parts, with `stock` of each. Its series are named for their pitch in
// mils, and each has a tip for every finish.
//
//     series   least pitch   tip diameter   part numbers
//     100      2.54 mm       0.9 mm         P100-dome, P100-crown, P100-blade, R100
//     75       1.905 mm      0.6 mm         P75-dome, …, R75
//     50       1.27 mm       0.4 mm         P50-dome, …, R50
pub fn sample_inventory(stock: Size = 10_000) -> Inventory {
  var probes = List<Probe>(), receptacles = List<Receptacle>()
  for size in SampleSize.all {
    for tip in [TipStyle.dome, TipStyle.crown, TipStyle.blade] {
      probes.push(Probe {
        number: "P{size.series}-{tip.name}",
        series: size.series,
        tip,
        tip_diameter: size.tip,
        barrel_diameter: size.barrel,
        stock,
      })
    }

    receptacles.push(Receptacle {
      number: "R{size.series}",
      series: size.series,
      diameter: size.hole,
      clearance: size.clearance,
      stock,
    })
  }

  Inventory(probes, receptacles)
}

table SampleSize | series: Str | tip: Diameter | barrel: Diameter | hole: Diameter
    | clearance: Clearance {
  wide   | "100" | 0.9 | 1.37 | 1.74  | 0.4
  medium | "75"  | 0.6 | 1.02 | 1.355 | 0.275
  fine   | "50"  | 0.4 | 0.78 | 0.97  | 0.15
}
