with probe_catalog

test "every page is read once, whatever its size" {
  Catalog.page_size = each(1, 3, 4, 9, 100)
  expect read_inventory() == sample_inventory()
  expect Catalog.queries.size == 9.ceil_div(Catalog.page_size) + 3.ceil_div(Catalog.page_size)
}

test "an empty catalog is an answer" {
  Catalog.inventory = Inventory([], [])
  expect read_inventory() == Inventory([], [])
}

test "an empty page needn't be the last" {
  Catalog.probes.answer_next(:ok(:page(Page { items: [], next: "0" })))
  expect read_inventory() == sample_inventory()
}

test "a fixture is planned from the catalog" {
  plan = plan_fixture([Pad { name: "GND", x: 0, y: 0, diameter: 1, finish: :osp }])
  expect plan.chosen.map(choice => choice.probe.number) == ["P100-blade"]
}

test "a refusal is a failure, and not a catalog without receptacles" {
  Catalog.receptacles.answer_next(:ok(:refused("wrong key")))
  expect plan_fixture([]) fails :refused("wrong key")
  expect Catalog.receptacles.calls.size == 1
}

test "pages that never end are given up on" {
  expect read_inventory(Limits { max_pages: 3 }) succeeds
  expect read_inventory(Limits { max_pages: 2 }) fails :too_many_pages

  for _ in 0..2 {
    Catalog.probes.answer_next(:ok(:page(Page { items: [], next: "again" })))
  }

  expect read_inventory() fails :refused("its pages go around in a circle")
}

test "readers that run at the same time, or one after another, share the rate" {
  Catalog.page_size = 1
  start = Clock.monotonic()
  tasks.each_index(4, _ => { _ = read_inventory() })
  _ = read_inventory()

  expect Catalog.queries.size == 60
  expect Catalog.most_queries_in(1s) == 5
  expect Clock.monotonic() - start < 13s
}

test "a turn that's further off than max_wait isn't waited for" with Pace = stated_rate(1, 1h) {
  expect read_inventory() fails :throttled
  expect Catalog.queries.size == 1
  expect read_inventory(Limits { max_wait: 2h }) succeeds
}

test "a reader that's canceled stops asking" with Pace = stated_rate(1, 10s) {
  expect tasks.cancel_when(() => read_inventory(), () => { _ = tasks.sleep(15s) }) fails :canceled
  expect Catalog.queries.size == 2
}
