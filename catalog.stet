// Reads a supplier's catalog, no faster than its stated rate.

part of probe_catalog

const query_timeout = 30s

// The wait after a failed query doubles from the first of these to the second.
const first_delay = 1s
const longest_delay = 30s

// `next` is the cursor of the following page, and is none on the last one.
pub data Page<Item: Owned> { items: List<Item>, next: Text? = none }

pub type Answer<Item: Owned> =
  | page(Page<Item>)
  // There were too many queries. This holds how long the catalog asks for, if it says.
  | throttled(Duration?)
  // The query failed, and might work later.
  | unavailable(Text)
  // Asking again wouldn't help, as with a wrong key or an answer that makes no sense.
  | refused(Text)

// A supplier's catalog. `cursor` is none for the first page. A provider makes one request for each
// call, and doesn't retry, since only calls are counted against the rate.
//
// The operations don't say `dials`, because a package that calls such an operation can only be
// added as trusted, with all of its user's rights. The provider knows the host.
pub port Catalog {
  probes(cursor: Text?) within query_timeout -> Answer<Probe>
  receptacles(cursor: Text?) within query_timeout -> Answer<Receptacle>
}

pub type AtLeastOne = Int where it >= 1

pub data Limits {
  // The most times that one page is asked for, if the catalog throttles or is unavailable.
  max_attempts: AtLeastOne = 5,
  // The longest that one query waits for its turn.
  max_wait: Duration = 5m,
  // The most pages of probes, and of receptacles.
  max_pages: AtLeastOne = 10_000,
}

pub type CatalogError =
  | throttled
  | unavailable(Text)
  | refused(Text)
  | too_many_pages
  // The caller's task was canceled, or reached its deadline.
  | canceled

pub CatalogError is Shown {
  fn text(self) -> Text {
    match self {
      :throttled =>
        "the catalog's rate limit needs more time or tries (see max_wait and max_attempts)"
      :unavailable(why) => "the catalog is unavailable: {why}"
      :refused(why) => "the catalog can't be read: {why}"
      :too_many_pages => "the catalog has more pages than max_pages"
      :canceled => "reading the catalog was canceled"
    }
  }
}

// Reads every page of the catalog, or fails. It never returns just a part of it.
pub fn read_inventory(limits: Limits = Limits {}) -> Inventory fails CatalogError
    uses Catalog, Pace, Clock, tasks {
  claim never uses Catalog except [ask_for_probes, ask_for_receptacles]
  claim never uses Pace.end except [ask_for_probes, ask_for_receptacles]

  probes = read_pages(limits, cursor => ask_for_probes(cursor, limits))
  receptacles = read_pages(limits, cursor => ask_for_receptacles(cursor, limits))
  Inventory(probes, receptacles)
}

fn read_pages<Item: Owned>(
  limits: Limits,
  ask: fn(Text?) -> Answer<Item> fails CatalogError,
) -> List<Item> fails CatalogError {
  var items = List<Item>(), cursor: Text? = none, seen = Set<Text>()
  for _ in 0..limits.max_pages {
    Page { items: found, next } = read_page(limits, () => ask(cursor))
    items.append(found)
    following = next else return items
    if not seen.add(following) { fail :refused("its pages go around in a circle") }
    cursor = following
  }

  fail :too_many_pages
}

// The waits between attempts are pauses of Pace, so that they hold back other readers too.
fn read_page<Item: Owned>(
  limits: Limits,
  ask: fn() -> Answer<Item> fails CatalogError,
) -> Page<Item> fails CatalogError {
  var problem = CatalogError.throttled
  for attempt in 1..=limits.max_attempts {
    delay = backoff.delay_after(attempt, first_delay, longest_delay)
    match take ask() {
      :page(page) => return page
      :refused(why) => fail :refused(why)
      :throttled(asked) => {
        Pace.pause(max(delay, asked else 0s))
        problem = :throttled
      }
      :unavailable(why) => {
        Pace.pause(delay)
        problem = :unavailable(why)
      }
    }
  }

  fail problem
}

fn ask_for_probes(cursor: Text?, limits: Limits) -> Answer<Probe> fails CatalogError {
  claim before Catalog.probes(_) { last Pace.begin returned :allowed and Pace.end never called }
  claim Catalog.probes.calls.size <= 1
  claim Catalog.receptacles never called
  claim ends_only_its_own_turn()

  _turn = take_turn(limits.max_wait)
  match Catalog.probes(cursor) {
    :ok(answer) => answer
    :timed_out | :canceled | :malformed | :cut_short(_) => no_answer()
  }
}

fn ask_for_receptacles(cursor: Text?, limits: Limits) -> Answer<Receptacle> fails CatalogError {
  claim before Catalog.receptacles(_) {
    last Pace.begin returned :allowed and Pace.end never called
  }

  claim Catalog.receptacles.calls.size <= 1
  claim Catalog.probes never called
  claim ends_only_its_own_turn()

  _turn = take_turn(limits.max_wait)
  match Catalog.receptacles(cursor) {
    :ok(answer) => answer
    :timed_out | :canceled | :malformed | :cut_short(_) => no_answer()
  }
}

fn no_answer<Item: Owned>() -> Answer<Item> fails CatalogError {
  if tasks.is_canceled() { fail :canceled }
  :unavailable("no complete answer came in time")
}
