with grants.Site = grants.FakeSite {}, Catalog = HttpCatalog {}, Pace = stated_rate(5, 1s)

const no_parts = `{"items":[]}`

const dome =
  `{"number":"P1","series":"100","tip":"dome","tip_diameter":0.9,"barrel_diameter":1.37,"stock":7}`

const holder =
  `{"number":"R1","series":"100","diameter":1.74,"clearance":0.4,"stock":3,"color":"gold"}`

fn page_of(item: Str, next: Str = "null") -> web.SendResult {
  web.reply(200, `{"items":[` + item + `],"next":` + next + "}")
}

// A 200 from a server that gives no length, and ends the body by closing the connection.
fn reply_without_length(body: Str) -> web.SendResult {
  :response(web.Response { status: 200, body: copy body.bytes, maybe_truncated: true })
}

fn retry_after(value: Str, status: u16 = 429) -> web.SendResult {
  web.reply(status, "", [("retry-after", value)])
}

// Reads a small catalog whose first query gets this reply, and returns how long that took.
fn time_to_read(first: web.SendResult, limits: Limits = Limits {}) -> Duration {
  grants.Site.replies = [first, page_of(dome), page_of(holder)]
  start = Clock.monotonic()
  expect read_inventory(limits).probes.size == 1
  Clock.monotonic() - start
}

// A supplier with no parts, which only answers queries for "acme" that have 30 s.
type StrictSite {}

StrictSite is grants.Site {
  fn send(self, service: Str, _path: Str, request: web.Request) -> grants.Site.send {
    if service != "acme" or request.timeout != 30s { return :ok(:not_sent(:not_granted)) }
    :ok(web.reply(200, no_parts))
  }
}

// A supplier with no parts. It throttles one query, and notes when each one arrives.
type ThrottlingSite {
  throttles_at: Int,
  reply: web.SendResult,
  // How long that reply takes, unless the reader is interrupted first.
  delay: Duration = 0s,
  queries: List<MonotonicTime> = [],
}

ThrottlingSite is grants.Site {
  fn send(edit self, _service: Str, _path: Str, _request: web.Request) -> grants.Site.send {
    @queries.push(Clock.monotonic())
    if @queries.size != @throttles_at + 1 { return :ok(web.reply(200, no_parts)) }
    _ = tasks.sleep(@delay)
    :ok(@reply)
  }
}

test "pages are followed, and a cursor can't change the address" {
  grants.Site.replies = [
    page_of(dome, `"a&b/c"`),
    web.reply(200, no_parts),
    page_of(holder, `"2"`),
    web.reply(200, no_parts),
  ]
  expect read_inventory() == Inventory(
    [
      Probe {
        number: "P1",
        series: "100",
        tip: :dome,
        tip_diameter: 0.9,
        barrel_diameter: 1.37,
        stock: 7,
      },
    ],
    [Receptacle { number: "R1", series: "100", diameter: 1.74, clearance: 0.4, stock: 3 }],
  )

  expect grants.Site.sent.map(request => request.path)
    == ["/probes", "/probes?cursor=a%26b%2Fc", "/receptacles", "/receptacles?cursor=2"]
}

test "every part of a long page is kept" {
  numbers = List.filled_by(2_000, at => "N{at}")
  grants.Site.replies = [
    page_of(numbers.map(number => dome.replace("P1", number)).join(",")),
    page_of(numbers.map(number => holder.replace("R1", number)).join(",")),
  ]

  inventory = read_inventory()
  expect inventory.probes.map(probe => probe.number) == numbers
  expect inventory.receptacles.map(receptacle => receptacle.number) == numbers
}

test "a query goes to the named service, and has 30 s"
    with grants.Site = StrictSite {}, Catalog = HttpCatalog { service: "acme" } {
  expect read_inventory() succeeds
}

test "a tip's style is read in any case, and an unknown one is kept as other" {
  (listed, style) = each(("Crown", TipStyle.crown), ("cup", TipStyle.other))
  grants.Site.replies = [page_of(dome.replace("dome", listed)), page_of(holder)]
  expect read_inventory().probes[0].tip == style
}

test "a receptacle with a missing or impossible size is refused, and nothing is guessed" {
  (good, bad) = each(
    (`"clearance":0.4,`, ""),
    ("0.4", "-0.4"),
    ("0.4", "0.40001"),
    ("1.74", "0"),
    ("1.74", "1e30"),
    (`"stock":3`, `"stock":-3`),
    (`"R1"`, `""`),
  )

  grants.Site.replies = [page_of(dome), page_of(holder.replace(good, bad))]
  expect read_inventory() fails :refused(_)
  expect grants.Site.sent.size == 2
}

test "no field of a page or a part has a default" {
  (list, field) = each(
    (0, "items"),
    (0, "number"),
    (0, "series"),
    (0, "tip"),
    (0, "tip_diameter"),
    (0, "barrel_diameter"),
    (0, "stock"),
    (1, "items"),
    (1, "number"),
    (1, "series"),
    (1, "diameter"),
    (1, "clearance"),
    (1, "stock"),
  )

  var bodies = [dome, holder].map(item => `{"items":[` + item + "]}")
  bodies[list] = bodies[list].replace("\"{field}\":", `"unknown":`)
  grants.Site.replies = bodies.map(body => web.reply(200, body))
  expect read_inventory() fails :refused(_)
  expect grants.Site.sent.size == list + 1
}

test "only a 200 is a page, and only a 408, a 429 and a 5xx are worth another try" {
  for status in 200..=599 {
    grants.Site.replies = [web.reply(u16(status), no_parts)]
    expected: Answer<Probe> = if status == 200 {
      :page(Page { items: [] })
    } else if status == 429 {
      :throttled(none)
    } else if status == 408 or status >= 500 {
      :unavailable("status {status}")
    } else {
      :refused("status {status}")
    }

    expect Catalog.probes(none) == :ok(expected)
  }
}

test "an answer that another try wouldn't change is refused at once" {
  grants.Site.replies = [
    each(
      web.reply(401),
      web.reply(404),
      web.reply(302),
      web.reply(200, "<html>"),
      web.reply(200, `{}`),
      :not_sent(:not_granted),
      :invalid("no such address"),
      :too_large(200, :body),
    ),
  ]
  expect read_inventory() fails :refused(_)
  expect grants.Site.sent.size == 1
}

test "a passing failure is tried again" {
  failure = each(
    web.reply(500),
    web.reply(503),
    web.reply(408),
    web.reply(429),
    :timed_out,
    :not_sent(:timed_out),
    :lost(:no_response),
    :truncated(200, :ended_early),
    :too_large(503, :body),
    reply_without_length(`{"items":[{"num`),
  )

  expect time_to_read(failure) >= 1s
}

test "a page that breaks off anywhere is worth another try, and a whole one is read or refused" {
  body = `{"items":[` + dome + `],"next":"2"}`
  for size in 0..body.size {
    grants.Site.replies = [reply_without_length(body[..size])]
    expect Catalog.probes(none) is :ok(:unavailable(_))
  }

  grants.Site.replies = [reply_without_length(body), reply_without_length(body.replace("0.9", "0"))]
  expect Catalog.probes(none) is :ok(:page(_))
  expect Catalog.probes(none) is :ok(:refused(_))
}

test "every status but 200 means the same whatever happens to its body, except for a 429's wait" {
  for number in 201..=599 {
    status = u16(number)
    grants.Site.replies = [
      web.reply(status),
      :truncated(status, :ended_early),
      :too_large(status, :body),
      :too_large(status, :headers),
    ]

    whole = Catalog.probes(none)
    damaged: Catalog.probes = if status == 429 { :ok(:throttled(30s)) } else { whole }
    for _ in 0..3 { expect Catalog.probes(none) == damaged }
  }
}

test "a 401 is refused at once, even if its body broke off" {
  grants.Site.replies = [:truncated(401, :ended_early), page_of(dome), page_of(holder)]
  expect read_inventory() fails :refused("status 401")
}

test "a request that may still be on its way keeps its turn, and no other does"
    with Pace = stated_rate(1, 1s) {
  (failure, wait): (web.SendResult, Duration) = each(
    (:lost(:no_response), 61s),
    (:timed_out, 61s),
    (:canceled(none), 61s),
    (:not_sent(:timed_out), 1s),
    (:truncated(200, :ended_early), 1s),
    (web.reply(504), 1s),
  )

  expect wait + 1s <= time_to_read(failure) < wait + 2s
}

// The rest of these tests are about 429s and Retry-Afters.

test "the next try waits for a Retry-After, or 30 s after a damaged 429, or else 1 s" {
  // This catalog's clock is far behind ours.
  dated = [
    ("date", "Mon, 01 Jan 1990 10:00:00 GMT"),
    ("retry-after", "Mon, 01 Jan 1990 10:01:30 GMT"),
  ]

  (reply, wait): (web.SendResult, Duration) = each(
    (retry_after("10"), 10s),
    (retry_after("90"), 90s),
    (retry_after("90", status: 502), 90s),
    (retry_after("90", status: 503), 90s),
    (web.reply(429, "", dated), 90s),
    (:truncated(429, :ended_early), 30s),
    (:too_large(429, :body), 30s),
    (web.reply(429), 1s),
    (:truncated(503, :ended_early), 1s),
  )

  expect wait <= time_to_read(reply) < wait + 1s
}

test "a Retry-After of days is waited out in full, if the caller allows it" {
  expect 72h <= time_to_read(retry_after("259200"), Limits { max_wait: 100h }) < 72h + 1s
}

test "a Retry-After of years is a failure, and no further query is sent" {
  grants.Site.replies = [retry_after("999999999999")]
  expect read_inventory() fails :throttled
  expect read_inventory() fails :throttled
  expect grants.Site.sent.size == 1
}

type ServerError = u16 where 500 <= it <= 599

test "any Retry-After is passed on, whatever its status, its form and the catalog's clock" (
  server_error: ServerError,
  seconds: u16,
  skew_seconds: i16,
) {
  wait = Duration.from_seconds(seconds)
  their_time = Clock.now() + Duration.from_seconds(skew_seconds)
  value: Text = each("{seconds}", time.format_http(their_time + wait))
  date = time.format_http(their_time)
  status: u16 = each(408, 429, server_error)
  grants.Site.replies = [web.reply(status, "", [("date", date), ("retry-after", value)])]
  expect Catalog.probes(none) == :ok(:throttled(wait))
}

test "a date with no Date header beside it is measured by our clock" {
  until = time.format_http(Clock.now() + 90s)
  grants.Site.replies = [retry_after(until)]
  expect Catalog.probes(none) is :ok(:throttled(some(wait))) and 89s <= wait <= 90s
}

test "a damaged 429 holds back the next reader, if its own has no more tries" {
  damaged: web.SendResult = each(:truncated(429, :ended_early), :too_large(429, :body))
  grants.Site.replies = [damaged, page_of(dome), page_of(holder)]
  start = Clock.monotonic()
  expect read_inventory(Limits { max_attempts: 1 }) fails :throttled
  expect read_inventory() succeeds
  expect 30s <= Clock.monotonic() - start < 31s
}

type ShortWait = Int where 0 <= it <= 30

test "no reader comes back before a 429's wait of up to 30 s, however much of it arrived" (
  seconds: ShortWait,
  truncation: web.Truncation,
  excess: web.TooLarge,
) {
  throttles_at = each(0, 1)  // That's the query for probes, or the one for receptacles.
  reply: web.SendResult = each(
    retry_after("{seconds}"),
    :truncated(429, truncation),
    :too_large(429, excess),
    :canceled(429),
  )

  with grants.Site = ThrottlingSite { throttles_at, reply }, Catalog = HttpCatalog {} {
    _ = read_inventory(Limits { max_attempts: each(1, 2) }) catch :throttled {}
    expect read_inventory() succeeds
    queries = grants.Site.queries
    expect queries[throttles_at + 1] - queries[throttles_at] >= Duration.from_seconds(seconds)
  }
}

test "a 429 that reaches a canceled reader holds back the next one" {
  throttles_at = each(0, 1)
  (reply, wait): (web.SendResult, Duration) = each((retry_after("60"), 1m), (:canceled(429), 30s))

  with grants.Site = ThrottlingSite { throttles_at, reply, delay: 1h }, Catalog = HttpCatalog {} {
    deadline = Clock.monotonic() + 2s
    expect tasks.limit_waits(2s, () => read_inventory()) fails :canceled
    expect read_inventory() succeeds
    expect grants.Site.queries[throttles_at + 1] >= deadline + wait
  }
}
