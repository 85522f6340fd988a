// A provider of Catalog for a supplier's JSON API, which README.md describes.

part of probe_catalog

const wait_after_damaged_429 = 30s

// It sends its queries through `grants.Site`, so the program chooses the host and keeps the key.
pub data HttpCatalog { service: Text = "catalog" }

// A missing size is an error and has no default. A clearance of 0 would let receptacles overlap.
data ProbePage is Json { items: List<ListedProbe>, next: Text? = none }
data ReceptaclePage is Json { items: List<Receptacle>, next: Text? = none }

Receptacle is Json

// The tip is a Text here, so that one new style doesn't make the whole catalog unreadable.
data ListedProbe is Json {
  number: PartNumber,
  series: Text,
  tip: Text,
  tip_diameter: Diameter,
  barrel_diameter: Diameter,
  stock: Size,
}

fn ListedProbe.probe(self) -> Probe {
  Probe {
    number: @number,
    series: @series,
    tip: TipStyle.from_name(@tip.lower_ascii()) else :other,
    tip_diameter: @tip_diameter,
    barrel_diameter: @barrel_diameter,
    stock: @stock,
  }
}

pub HttpCatalog is Catalog {
  fn probes(self, cursor: Text?) -> Catalog.probes uses Clock, Site, tasks {
    claim grants.Site.send.calls.size <= 1

    path: Href = if cursor is some(after) { "/probes?cursor={after}" } else { "/probes" }
    :ok(@get_page(path, body => {
      page = json.decode<ProbePage>(body)
      Page { items: page.items.map(listed => listed.probe()), next: page.next }
    }))
  }

  fn receptacles(self, cursor: Text?) -> Catalog.receptacles uses Clock, Site, tasks {
    claim grants.Site.send.calls.size <= 1

    path: Href = if cursor is some(after) { "/receptacles?cursor={after}" } else { "/receptacles" }
    :ok(@get_page(path, body => {
      page = json.decode<ReceptaclePage>(body)
      Page { items: page.items, next: page.next }
    }))
  }
}

fn HttpCatalog.get_page<Item: Owned>(
  self,
  path: Href,
  decode: fn([u8]) -> Page<Item> fails json.Error,
) -> Answer<Item> {
  sent = grants.SiteClient { service: @service, timeout: query_timeout }.send(path, web.Request {})
  if sent.status() is some(status) and status != 200 {
    return answer_to_error(status, wait_asked_or_assumed(sent))
  }

  :response(response) = sent else return answer_to_failure(sent)

  page = decode(response.body) catch e {
    // If a body has no length, only its JSON shows that the connection broke before its end.
    may_have_broken_off = response.maybe_truncated and e.cause is :not_json
    return if may_have_broken_off { :unavailable("{e}") } else { :refused("{e}") }
  }

  :page(page)
}

// The status decides, even if the body beside it is damaged.
fn answer_to_error<Item: Owned>(status: u16, asked: Duration?) -> Answer<Item> {
  match status {
    429 => :throttled(asked)
    408 | 500..=599 if asked is not none => :throttled(asked)
    408 | 500..=599 => :unavailable("status {status}")
    else => :refused("status {status}")
  }
}

// Returns a whole response's Retry-After, or a fixed wait for a damaged 429. A grant passes on only
// the status of a response that isn't whole, even with `truncate_body`, so that 429 may have asked
// for a wait that we can't read.
fn wait_asked_or_assumed(sent: web.SendResult) -> Duration? {
  if sent is :response(response) { return read_retry_after(response) }
  if sent.status() == 429 { wait_after_damaged_429 } else { none }
}

// A Retry-After that's a date is by the catalog's clock, which needn't agree with ours.
fn read_retry_after(response: web.Response) -> Duration? {
  now = Clock.now()
  sent_at = time.parse_http(response.header("date") else "", now) else now
  response.retry_after(sent_at, limit: forever)
}

fn answer_to_failure<Item: Owned>(sent: web.SendResult) -> Answer<Item> {
  why = sent.describe()
  match sent {
    :not_sent(cause) => if cause.is_lasting() { :refused(why) } else { :unavailable(why) }
    :invalid(_) | :too_large(_, _) => :refused(why)
    :response(_) | :truncated(_, _) => :unavailable(why)
    :lost(_) | :timed_out | :canceled(_) => :lost(why)
  }
}
