// Reads a supplier's catalog, no faster than its stated rate.

part of probe_catalog

// `next` is the cursor of the following page, and is none on the last one.
pub data Page<Item: Owned> { items: List<Item>, next: Text? = none }

pub type Answer<Item: Owned> =
  | page(Page<Item>)
  // There were too many queries. This holds how long the catalog asks for, if it says.
  | throttled(Duration?)
  // The query failed, and might work later.
  | unavailable(Text)
  // Asking again wouldn't help, as with a wrong key or an answer that makes no sense.
  | refused(Text)

// A supplier's catalog. `cursor` is none for the first page. A provider makes one request for each
// call, and doesn't retry, since only calls are counted against the rate.
//
// The operations don't say `dials`, because a package that calls such an operation can only be
// added as trusted, with all of its user's rights. The provider knows the host.
pub port Catalog {
  probes(cursor: Text?) within 30s -> Answer<Probe>
  receptacles(cursor: Text?) within 30s -> Answer<Receptacle>
}

// Counts the queries of all tasks and cores. Provide it once, around everything that uses Catalog.
pub locked port Pace = rate_limit.Limiter

// Returns a provider of Pace, for a catalog that allows `queries` in any period of length `per`.
// The catalog counts a query when it arrives, so each is counted here for `margin` longer than
// that. The default is a tenth of `per`, up to 1 s.
pub fn stated_rate(queries: Int, per: Duration, margin: Duration? = none) -> rate_limit.Limiter
    uses tasks {
  require 1 <= queries <= 0x7fff_ffff, 0s < per <= 366 * 24h

  rate_limit.Limiter.new(rate_limit.WindowLimit { n: queries, per }, margin)
}

pub type AtLeastOne = Int where it >= 1

pub data Limits {
  // The longest that one query waits for its turn.
  max_wait: Duration = 5m,
  // The most pages of probes, and of receptacles.
  max_pages: AtLeastOne = 10_000,
}

pub type CatalogError =
  | throttled
  | unavailable(Text)
  | refused(Text)
  | too_many_pages
  // The caller's task was canceled, or reached its deadline.
  | canceled

pub CatalogError is Shown {
  fn text(self) -> Text {
    match self {
      :throttled => "the catalog's rate limit gave no turn within max_wait"
      :unavailable(why) => "the catalog is unavailable: {why}"
      :refused(why) => "the catalog can't be read: {why}"
      :too_many_pages => "the catalog has more pages than max_pages"
      :canceled => "reading the catalog was canceled"
    }
  }
}

// Reads every page of the catalog, or fails. It never returns just a part of it.
pub fn read_inventory(limits: Limits = Limits {}) -> Inventory fails CatalogError
    uses Catalog, Pace, tasks {
  probes = read_pages(limits, cursor => ask_for_probes(cursor, limits))
  receptacles = read_pages(limits, cursor => ask_for_receptacles(cursor, limits))
  Inventory(probes, receptacles)
}

fn read_pages<Item: Owned>(
  limits: Limits,
  ask: fn(Text?) -> Answer<Item> fails CatalogError,
) -> List<Item> fails CatalogError {
  var items = List<Item>(), cursor: Text? = none, seen = Set<Text>()
  for _ in 0..limits.max_pages {
    Page { items: found, next } = read_page(() => ask(cursor))
    items.append(found)
    following = next else return items
    if not seen.add(following) { fail :refused("its pages go around in a circle") }
    cursor = following
  }

  fail :too_many_pages
}

fn read_page<Item: Owned>(ask: fn() -> Answer<Item> fails CatalogError) -> Page<Item>
    fails CatalogError {
  match take ask() {
    :page(page) => page
    :throttled(_) => fail :throttled
    :unavailable(why) => fail :unavailable(why)
    :refused(why) => fail :refused(why)
  }
}

fn ask_for_probes(cursor: Text?, limits: Limits) -> Answer<Probe> fails CatalogError {
  claim before Catalog.probes(_) { rate_limit.wait_for_turn returned _ }
  claim Catalog.probes.calls.size <= 1

  wait_for_turn(limits)
  match Catalog.probes(cursor) {
    :ok(answer) => answer
    :timed_out | :canceled | :malformed | :cut_short(_) => no_answer()
  }
}

fn ask_for_receptacles(cursor: Text?, limits: Limits) -> Answer<Receptacle> fails CatalogError {
  claim before Catalog.receptacles(_) { rate_limit.wait_for_turn returned _ }
  claim Catalog.receptacles.calls.size <= 1

  wait_for_turn(limits)
  match Catalog.receptacles(cursor) {
    :ok(answer) => answer
    :timed_out | :canceled | :malformed | :cut_short(_) => no_answer()
  }
}

fn wait_for_turn(limits: Limits) fails CatalogError {
  tasks.limit_waits(limits.max_wait, () => rate_limit.wait_for_turn(Pace)) catch _ {
    fail if tasks.is_canceled() { :canceled } else { :throttled }
  }
}

fn no_answer<Item: Owned>() -> Answer<Item> fails CatalogError {
  if tasks.is_canceled() { fail :canceled }
  :unavailable("no complete answer came in time")
}
