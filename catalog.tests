import sim
import ./helpers { pad_at }

with probe_catalog

// An empty catalog whose first queries, for either list, are answered as `late` says. One that's
// interrupted gets no answer, unless that asks for a wait.
type LateCatalog {
  late: List<(Duration, LateAnswer)>,
  // When each query ended.
  ended: List<MonotonicTime> = [],
}

type LateAnswer = empty_page | down | throttled(Duration)

fn LateCatalog.answer<Item: Owned>(edit self) -> Answer<Item>? {
  (delay, answer) = @late.get(@ended.size) else (0s, :empty_page)
  slept = tasks.sleep(delay)
  @ended.push(Clock.monotonic())
  match answer {
    :throttled(wait) => :throttled(wait)
    _ if slept is not :woke => none
    :empty_page => :page(Page { items: [] })
    :down => :unavailable("down")
  }
}

LateCatalog is Catalog {
  fn probes(edit self, _cursor: Text?) -> Catalog.probes {
    answer = @answer<Probe>() else return :canceled
    :ok(answer)
  }

  fn receptacles(edit self, _cursor: Text?) -> Catalog.receptacles {
    answer = @answer<Receptacle>() else return :canceled
    :ok(answer)
  }
}

type BrokenCatalog {}

BrokenCatalog is Catalog {
  fn probes(self, _cursor: Text?) -> Catalog.probes { panic("broken") }
  fn receptacles(self, _cursor: Text?) -> Catalog.receptacles { panic("broken") }
}

test "every page is read once, whatever its size" {
  Catalog.page_size = each(1, 3, 4, 9, 100)
  expect read_inventory() == sample_inventory()
  expect Catalog.queries.size == 9.ceil_div(Catalog.page_size) + 3.ceil_div(Catalog.page_size)
}

test "an empty catalog is an answer" {
  Catalog.inventory = Inventory([], [])
  expect read_inventory() == Inventory([], [])
}

test "an empty page needn't be the last" {
  Catalog.probes.answer_next(:ok(:page(Page { items: [], next: "0" })))
  expect read_inventory() == sample_inventory()
}

test "a fixture is planned from the catalog" {
  plan = plan_fixture([pad_at(0, finish: :osp)])
  expect plan.chosen.map(choice => choice.probe.number) == ["P100-blade"]
}

test "a refusal is a failure, and not a catalog without receptacles" {
  Catalog.receptacles.answer_next(:ok(:refused("wrong key")))
  expect plan_fixture([]) fails :refused("wrong key")
  expect Catalog.receptacles.calls.size == 1
}

test "a later page that can't be read is a failure, and not a shorter list" {
  Catalog.receptacles.answer_next(:ok(:page(Page { items: [], next: "0" })))
  (reply, problem): (Catalog.receptacles, CatalogError) = each(
    (:ok(:refused("gone")), :refused("gone")),
    (:ok(:unavailable("down")), :unavailable("down")),
    (:ok(:lost("reset")), :unavailable("reset")),
    (:ok(:throttled(none)), :throttled),
    (:timed_out, :unavailable("no complete answer came in time")),
    (:cut_short(:ok(:page(Page { items: [] }))), :unavailable("no complete answer came in time")),
  )

  Catalog.receptacles.answer_next(reply)
  expect read_inventory(Limits { max_attempts: 1 }) fails problem
}

test "pages that never end are given up on" {
  expect read_inventory(Limits { max_pages: 3 }) succeeds
  expect read_inventory(Limits { max_pages: 2 }) fails :too_many_pages

  for _ in 0..2 {
    Catalog.probes.answer_next(:ok(:page(Page { items: [], next: "again" })))
  }

  expect read_inventory() fails :refused("its pages go around in a circle")
}

test "readers that run at the same time, or one after another, share the rate" {
  Catalog.page_size = 1
  start = Clock.monotonic()
  tasks.each_index(4, _ => { _ = read_inventory() })
  _ = read_inventory()

  expect Catalog.queries.size == 60
  expect Catalog.most_queries_in(1s) == 5
  expect Clock.monotonic() - start < 13s
}

test "a reader of a long catalog doesn't keep another from ever getting a turn"
    with Pace = stated_rate(1, 1s) {
  probe = sample_inventory().probes[0]
  Catalog.inventory = Inventory(List.filled_by(400, at => Probe { ..probe, number: "P{at}" }), [])
  Catalog.page_size = 1
  tasks.each_index(2, _ => { expect read_inventory() succeeds })
}

type Few = Int where 1 <= it <= 8

test "no reader waits longer than it takes for each to have one turn" (
  queries: Few,
  readers: Few,
  stagger_ms: u8,
) {
  Catalog.page_size = 1
  limits = Limits { max_wait: readers.ceil_div(queries) * 1s + 500ms }
  with Pace = stated_rate(queries, 1s) {
    tasks.each_index(readers, at => {
      _ = tasks.sleep(Duration.from_ms(at * stagger_ms))
      expect read_inventory(limits) succeeds
    })
  }
}

test "a turn that's further off than max_wait isn't waited for" with Pace = stated_rate(1, 1h) {
  expect read_inventory() fails :throttled
  expect Catalog.queries.size == 1
  expect read_inventory(Limits { max_wait: 2h }) succeeds
}

test "a reader that's canceled stops asking" with Pace = stated_rate(1, 10s) {
  expect tasks.cancel_when(() => read_inventory(), () => { _ = tasks.sleep(15s) }) fails :canceled
  expect Catalog.queries.size == 2
}

test "a reader that's canceled in a query says so"
    with Catalog = LateCatalog { late: [(20s, :empty_page)] } {
  limits = Limits { max_attempts: 1 }
  expect tasks.cancel_when(
    () => read_inventory(limits),
    () => { _ = tasks.sleep(5s) },
  ) fails :canceled
}

test "a catalog that enforces its stated rate never has to throttle"
    with Catalog = throttling_catalog(5, 1s) {
  tasks.each_index(10, _ => { _ = read_inventory() })
  expect Catalog.queries.size == 40 and Catalog.throttled == 0
}

test "a catalog that's stricter than it states is waited for"
    with Catalog = throttling_catalog(1, 20s) {
  expect read_inventory() == sample_inventory()
  expect Catalog.throttled == 3  // That's once for each page after the first.
}

test "a catalog that throttles every query is given up on at once"
    with Catalog = throttling_catalog(0, 1s) {
  expect read_inventory() fails :throttled
  expect Catalog.queries.size == 1
}

test "a wait that the catalog asks for also holds for the next reader" {
  start = Clock.monotonic()
  Catalog.probes.answer_next(:ok(:throttled(1m)))
  expect read_inventory(Limits { max_attempts: 1 }) fails :throttled
  expect read_inventory() succeeds
  expect Catalog.queries[0] - start >= 1m
}

test "a wait that the catalog asks for holds, even if its query was interrupted" {
  start = Clock.monotonic()
  Catalog.probes.answer_next(:cut_short(:ok(:throttled(1m))))
  expect read_inventory() succeeds
  expect Catalog.queries[0] - start >= 1m
}

test "a wait that a canceled reader was given holds for the next one" {
  hangs_at = each(0, 1)  // That's the query for probes, or the one for receptacles.
  prompt = List<(Duration, LateAnswer)>.filled(hangs_at, (0s, :empty_page))
  with Catalog = LateCatalog { late: prompt + [(1h, :throttled(1m))] } {
    if each(true, false) {
      expect tasks.limit_waits(2s, () => read_inventory()) fails :canceled
    } else {
      expect tasks.cancel_when(
        () => read_inventory(),
        () => { _ = tasks.sleep(2s) },
      ) fails :canceled
    }

    expect Catalog.ended.size == hangs_at + 1
    expect read_inventory() succeeds
    expect Catalog.ended[hangs_at + 1] - Catalog.ended[hangs_at] >= 1m
  }
}

test "one reader's short wait doesn't cancel the long one that another was given" {
  sim.set_max_delay(0ms)
  start = Clock.monotonic()
  firsts: [(Duration, LateAnswer)] = [(100ms, :throttled(1m)), (200ms, :down)]
  tasks.each_index(2, reader => {
    with Catalog = LateCatalog { late: [firsts[reader]] } {
      _ = read_inventory()
      expect Catalog.ended.size == 3 and Catalog.ended[1] - start >= 1m
    }
  })
}

test "a page that fails is asked for again, after longer and longer waits" {
  start = Clock.monotonic()
  failure: Catalog.receptacles =
    each(:ok(:unavailable("down")), :ok(:throttled(none)), :timed_out, :malformed)
  for _ in 0..4 { Catalog.receptacles.answer_next(failure) }
  expect read_inventory() == sample_inventory()
  expect 15s <= Clock.monotonic() - start < 16s
}

test "the waits double up to 30 s, even if the catalog asks for less" {
  failure: Answer<Probe> = each(:unavailable("down"), :throttled(1ms))
  for _ in 0..7 { Catalog.probes.answer_next(:ok(failure)) }
  expect read_inventory(Limits { max_attempts: 8 }) succeeds
  expect Pace.pause.calls.map(call => call.args.duration) == [1s, 2s, 4s, 8s, 16s, 30s, 30s]
}

test "a query has 30 s" {
  (delay, tries) = each((29_900ms, 1), (30_100ms, 2))
  with Catalog = LateCatalog { late: [(delay, :empty_page)] } {
    expect read_inventory() succeeds
    expect Catalog.probes.calls.size == tries
  }
}

test "the default limits are those in NOTES.md" {
  expect Limits {} == Limits { max_attempts: 5, max_wait: 5m, max_pages: 10_000 }
}

test "a catalog that stays down is a failure" {
  for _ in 0..5 { Catalog.probes.answer_next(:ok(:unavailable("down"))) }
  expect read_inventory() fails :unavailable("down")
  expect Catalog.probes.calls.size == 5
}

test "a catalog that's down is reported as down, even if max_wait ends the tries" {
  for _ in 0..4 { Catalog.probes.answer_next(:ok(:unavailable("down"))) }
  expect read_inventory(Limits { max_wait: 5s }) fails :unavailable("down")
}

test "a read that gives up says what its last try met, whichever limit ends it" (
  max_attempts: Few,
  wait_seconds: u8,
  throttled_tries: u8,
) {
  problems = List<CatalogError>.filled_by(max_attempts, at => {
    if (throttled_tries >> at) % 2 == 1 { :throttled } else { :unavailable("down {at}") }
  })

  for problem in problems {
    Catalog.probes.answer_next(
      :ok(if problem is :unavailable(why) { :unavailable(why) } else { :throttled(none) })
    )
  }

  _ = read_inventory(Limits { max_attempts, max_wait: wait_seconds % 40 * 1s }) catch reported {
    expect reported == problems[Catalog.probes.calls.size - 1]
    return
  }

  panic("every try failed")
}

fn read_three_at_once() {
  tasks.each_index(3, _ => {
    inventory = read_inventory(Limits { max_attempts: 2 }) catch _ { return }
    expect inventory == sample_inventory()
  })
}

test "whatever is lost or late, readers get the whole catalog or fail" {
  simulate(() => read_three_at_once())
}

test "whatever is lost, slow or late, queries arrive within the rate"
    with Pace = stated_rate(2, 1s) {
  simulate(() => read_three_at_once())
  expect Catalog.most_queries_in(1s) <= 2
}

test "whenever a reader is canceled, queries arrive within the rate"
    with Pace = stated_rate(1, 1s) {
  simulate(() => {
    tasks.limit_waits(500ms * Sim.below(8), () => read_three_at_once())
    read_three_at_once()
  })

  expect Catalog.most_queries_in(1s) <= 1
}

test "a query that arrives after it has timed out doesn't crowd its retry"
    with Pace = stated_rate(1, 1s) {
  _ = simulate(replay: "late_request(Catalog.probes, 1, 1500ms)", () => read_inventory())
  expect Catalog.queries.size == 5 and Catalog.most_queries_in(1s) == 1
}

test "a query that arrives after it was canceled doesn't crowd the next reader"
    with Pace = stated_rate(1, 1s) {
  simulate(replay: "late_request(Catalog.probes, 1, 500ms)", () => {
    expect tasks.limit_waits(100ms, () => read_inventory()) fails :canceled
    expect read_inventory() succeeds
  })

  expect Catalog.queries.size == 5 and Catalog.most_queries_in(1s) == 1
}

test "a query that arrives 45 s late doesn't crowd a reader that's still going"
    with Pace = stated_rate(1, 1s) {
  Catalog.page_size = 1
  simulate(replay: "late_request(Catalog.probes, 1, 45s)", () => {
    for _ in 0..2 { expect read_inventory() succeeds }
  })

  expect Catalog.queries.size == 25 and Catalog.most_queries_in(1s) == 1
}

test "a reader that's stopped in a query doesn't keep its turn" with Pace = stated_rate(1, 1s) {
  sim.allow_panics(1)
  expect tasks.isolated(() => {
    with Catalog = BrokenCatalog {} { read_inventory() }
  }) fails tasks.StopReport { .. }

  expect read_inventory() succeeds
}

test "any rate is kept, by any number of readers" (queries: u8, per_ms: u16, readers: u8) {
  sim.set_max_delay(0ms)  // If queries take no time, the readers also use all of the rate.
  count = 1 + queries % 100
  per = Duration.from_ms(1 + Int(per_ms))
  with Pace = stated_rate(count, per) {
    tasks.each_index(readers % 40, _ => { _ = read_inventory(Limits { max_wait: forever }) })
  }

  expect Catalog.most_queries_in(per) == min(count, Catalog.queries.size)
}

test "a query that's slow to arrive doesn't crowd later ones" with Pace = stated_rate(2, 1s) {
  simulate(replay: "slow(Catalog.probes, 1, 1500ms)", () => tasks.each_index(3, _ => {
    _ = read_inventory()
  }))

  expect Catalog.most_queries_in(1s) == 2
}
