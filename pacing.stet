// Keeps queries under the catalog's stated rate.
//
// The catalog counts a query when it arrives, which may be at any time until it's answered. So a
// query counts here from when it's sent until a whole period after it ends. `rate_limit.Limiter`
// counts from the sending, and would let a delayed query arrive among later ones.

part of probe_catalog

// Counts the queries of all tasks and cores. Provide it once, around everything that uses Catalog.
pub locked port Pace = Pacer

// `ended` counts the queries that are over, and `in_flight` the others.
pub port type Pacer {
  limit: rate_limit.WindowLimit,
  ended: rate_limit.Window = rate_limit.Window.new(),
  in_flight: Size = 0,
  paused_until: MonotonicTime = MonotonicTime.distant_past(),
}
  // No reader can cancel a wait that another was given.
  claim every method { @paused_until >= old @paused_until }

// Returns a provider of Pace, for a catalog that allows `queries` in any period of length `per`.
pub fn stated_rate(queries: Int, per: Duration) -> Pacer uses nothing {
  require 1 <= queries <= 0x7fff_ffff, 0s < per <= 366 * 24h

  Pacer { limit: rate_limit.WindowLimit { n: queries, per } }
}

// Counts a new query, or else returns the least time until there can be room for one.
internal fn Pacer.begin(edit self) -> rate_limit.Decision uses Clock {
  claim if result is :allowed { last Clock.monotonic returned time and time >= @paused_until }

  now = Clock.monotonic()
  if now < @paused_until { return :wait(@paused_until - now) }

  if @ended.remaining(@limit, now) <= @in_flight {
    if @ended.is_idle(@limit, now) { return :wait(@limit.per) }
    return :wait(@ended.time_until_refill(@limit, now))
  }

  @in_flight += 1
  :allowed
}

internal fn Pacer.end(edit self) uses Clock {
  @in_flight = Size.of(@in_flight - 1) else panic("only a query that began can end")
  if @ended.try_take(@limit, Clock.monotonic()) is :wait(_) { panic("`begin` kept room for it") }
}

// Gives nobody a turn until `duration` has passed. It never shortens an earlier pause.
internal fn Pacer.pause(edit self, duration: Duration) uses Clock {
  claim last Clock.monotonic returned now
    and @paused_until == max(old @paused_until, now + duration)

  @paused_until = max(@paused_until, Clock.monotonic() + duration)
}

// The right to make one query. The query ends when this is dropped, even if its task is stopped.
unique type Turn {} cleanup Pace.end()

// Whether a turn was ended once if one was given, and otherwise none was. One end too many would
// free a turn that another reader still holds, and one too few would use up the rate for good.
spec fn ends_only_its_own_turn() -> Bool {
  Pace.end.calls.size == Pace.begin.calls.count(call => call.result is some(:allowed))
}

// Waits for a turn. It fails as soon as it's clear that none will come within `max_wait`.
fn take_turn(max_wait: Duration) -> Turn fails CatalogError {
  claim if succeeds { last Pace.begin returned :allowed }

  deadline = Clock.monotonic() + max_wait
  loop {
    if tasks.is_canceled() { fail :canceled }
    :wait(delay) = Pace.begin() else return Turn {}
    if Clock.monotonic() + delay > deadline { fail :throttled }
    _ = tasks.sleep(delay)
  }
}
