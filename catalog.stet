// Reads a supplier's catalog, no faster than its stated rate.

part of probe_catalog

const query_timeout = 30s

// The wait after a failed query doubles from the first of these to the second.
const first_delay = 1s
const longest_delay = 30s

// `next` is the cursor of the following page, and is none on the last one.
pub data Page<Item: Owned> { items: List<Item>, next: Text? = none }

pub type Answer<Item: Owned> =
  | page(Page<Item>)
  // There were too many queries. This holds how long the catalog asks for, if it says.
  | throttled(Duration?)
  // The query failed, and might work later. The catalog has had it already, or never will.
  | unavailable(Text)
  // The query was sent and got no answer, so it may still reach the catalog.
  | lost(Text)
  // Asking again wouldn't help, as with a wrong key or an answer that makes no sense.
  | refused(Text)

// A supplier's catalog. `cursor` is none for the first page. A provider makes one request for each
// call, and doesn't retry, since only calls are counted against the rate.
//
// The operations don't say `dials`, because a package that calls such an operation can only be
// added as trusted, with all of its user's rights. The provider knows the host.
pub port Catalog {
  probes(cursor: Text?) within query_timeout -> Answer<Probe>
  receptacles(cursor: Text?) within query_timeout -> Answer<Receptacle>
}

pub type AtLeastOne = Int where it >= 1

pub data Limits {
  // The most times that one page is asked for, if the catalog throttles or is unavailable.
  max_attempts: AtLeastOne = 5,
  // The longest that one query waits for its turn.
  max_wait: Duration = 5m,
  // The most pages of probes, and of receptacles.
  max_pages: AtLeastOne = 10_000,
}

pub type CatalogError =
  | throttled
  | unavailable(Text)
  | refused(Text)
  | too_many_pages
  // The caller's task was canceled, or reached its deadline.
  | canceled

pub CatalogError is Shown {
  fn text(self) -> Text {
    match self {
      :throttled =>
        "the catalog's rate limit needs more time or tries (see max_wait and max_attempts)"
      :unavailable(why) => "the catalog is unavailable: {why}"
      :refused(why) => "the catalog can't be read: {why}"
      :too_many_pages => "the catalog has more pages than max_pages"
      :canceled => "reading the catalog was canceled"
    }
  }
}

// Reads every page of the catalog, or fails. It never returns just a part of it.
pub fn read_inventory(limits: Limits = Limits {}) -> Inventory fails CatalogError
    uses Catalog, Pace, Clock, tasks {
  claim never uses Pace.abandon except [ask_for_probes, ask_for_receptacles]
  claim before take_turn(max_wait) { max_wait == limits.max_wait }

  // The inventory is made from both lists, each read once under the caller's limits.
  claim read_pages<Probe>.calls.size <= 1 and read_pages<Receptacle>.calls.size <= 1
  claim if succeeds {
    last read_pages<Probe>(limits) returned probes
      and last read_pages<Receptacle>(limits) returned receptacles
      and result == Inventory(probes, receptacles)
  }

  // A wait that the catalog asks for starts a pause, even if this reader is canceled or gives up.
  claim after Catalog.probes returned reply { has_paused_for(probes_reply(reply)) }
  claim after Catalog.receptacles returned reply { has_paused_for(receptacles_reply(reply)) }

  probes = read_pages(limits, ask_for_probes)
  receptacles = read_pages(limits, ask_for_receptacles)
  Inventory(probes, receptacles)
}

// The items of all the pages that have been read, in order.
spec fn items_read<Item: Owned + Copy>() -> [Item] {
  read_page<Item>.calls.flat_map(call => if call.result is some(page) { page.items } else { [] })
}

// Whether this is the cursor of the page after the last one that was read, or else of the first.
spec fn is_next<Item: Owned + Copy>(cursor: Text?) -> Bool {
  (read_page<Item> never called and cursor is none)
    or (last read_page<Item> returned page and page.next == cursor and cursor is not none)
}

fn read_pages<Item: Owned + Copy>(
  limits: Limits,
  ask: fn(Text?, Limits) -> Answer<Item> fails CatalogError,
) -> List<Item> fails CatalogError {
  // It follows the cursors from the first page to the last, and keeps every item on the way.
  claim before read_page<Item>(given, cursor, _) { given == limits and is_next<Item>(cursor) }
  claim read_page<Item>.calls.size <= limits.max_pages
  claim if succeeds { last read_page<Item> returned page and page.next is none }
  claim if succeeds { identical(result, items_read<Item>()) }

  var items = List<Item>(), cursor: Text? = none, seen = Set<Text>()
  for count in 0..limits.max_pages {
    invariant is_next<Item>(cursor) and read_page<Item>.calls.size == count
    invariant identical(items, items_read<Item>())

    Page { items: found, next } = read_page(limits, cursor, ask)
    items.append(found)
    following = next else return items
    if not seen.add(following) { fail :refused("its pages go around in a circle") }
    cursor = following
  }

  fail :too_many_pages
}

spec fn has_paused(asked: Duration) -> Bool {
  any Pace.pause(wait) returned _ { wait >= asked }
}

spec fn has_paused_for<Item: Owned + Copy>(reply: Reply<Item>) -> Bool {
  if counted_answer(reply) is some(:throttled(some(asked))) { has_paused(asked) }
}

spec fn has_paused_as_asked<Item: Owned + Copy>() -> Bool {
  after ask_once<Item> returned :throttled(some(asked)) { has_paused(asked) }
}

// The waits between attempts are pauses of Pace, so that they hold back other readers too.
fn read_page<Item: Owned + Copy>(
  limits: Limits,
  cursor: Text?,
  ask: fn(Text?, Limits) -> Answer<Item> fails CatalogError,
) -> Page<Item> fails CatalogError {
  claim before ask_once<Item>(asked, _, _) { asked == cursor }
  claim ask_once<Item>.calls.size <= limits.max_attempts
  claim if succeeds {
    last ask_once<Item> returned :page(page) and identical(page, result)
  }

  // A wait that the catalog asks for starts before the next attempt, and also after the last.
  claim before ask_once<Item> { has_paused_as_asked<Item>() }
  claim has_paused_as_asked<Item>()

  var problem = CatalogError.throttled
  for attempt in 1..=limits.max_attempts {
    delay = backoff.delay_after(attempt, first_delay, longest_delay)

    // If no turn comes within max_wait, the cause is whatever made the last try fail.
    answer = ask_once(cursor, limits, ask) catch :throttled { fail problem }
    match take answer {
      :page(page) => return page
      :refused(why) => fail :refused(why)
      :throttled(asked) => {
        Pace.pause(max(delay, asked else 0s))
        problem = :throttled
      }
      :unavailable(why) | :lost(why) => {
        Pace.pause(delay)
        problem = :unavailable(why)
      }
    }
  }

  fail problem
}

// Claims can't name the calls of a function that's passed in, so they name this one's.
fn ask_once<Item: Owned + Copy>(
  cursor: Text?,
  limits: Limits,
  ask: fn(Text?, Limits) -> Answer<Item> fails CatalogError,
) -> Answer<Item> fails CatalogError {
  ask(cursor, limits)
}
