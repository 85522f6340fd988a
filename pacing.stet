// Keeps queries under the catalog's stated rate.
//
// The catalog counts a query when it arrives, which may be at any time until it's answered. So a
// query counts here from when it's sent until a whole period after it ends. `rate_limit.Limiter`
// counts from the sending, and would let a delayed query arrive among later ones.
//
// A query that got no answer may still be on its way, so it only ends some time after it's
// abandoned.

part of probe_catalog

// How long an abandoned query may still take to reach the catalog.
const late_arrival = 1m

// Counts the queries of all tasks and cores. Provide it once, around everything that uses Catalog.
pub locked port Pace = Pacer

// `ended` counts the queries that were answered, and `in_flight` those that a reader is waiting
// for. `abandoned` is when each of the others ends. `latest` is the latest time that a turn was
// asked for or ended. `begins` and `ends` are when each turn so far began and ended, or will end.
pub port type Pacer {
  limit: rate_limit.WindowLimit,
  // The tickets of the readers that are waiting for a turn. An earlier one is lower.
  line: List<Int> = [],
  next_ticket: Int = 0,
  ended: rate_limit.Window = rate_limit.Window.new(),
  in_flight: Size = 0,
  abandoned: List<MonotonicTime> = [],
  paused_until: MonotonicTime = MonotonicTime.distant_past(),
  latest: MonotonicTime = MonotonicTime.distant_past(),
  begins: ProofOnly<List<MonotonicTime>> = proof_only([]),
  ends: ProofOnly<List<MonotonicTime>> = proof_only([]),
}
  // The stated rate is kept: no period overlaps more turns than it allows.
  claim every start: MonotonicTime { turns_during(@begins, @ends, start, @limit.per) <= @limit.n }
  // The rate stays as it was stated, and no reader can cancel a wait that another was given.
  claim every method { @limit == old @limit and @paused_until >= old @paused_until }
  // A new ticket is behind all that are in the line.
  claim every ticket in @line { ticket < @next_ticket }
  // The real fields agree with the history, and `ended` can still count each query in flight.
  claim @in_flight == @begins.size - @ends.size
  claim @ended.is_well_formed(@limit) and @ended.last_seen_micros() <= micros_of(@latest)
  claim @ended.used_at(@limit, micros_of(@latest)) + @in_flight <= @limit.n
  claim every time: MonotonicTime {
    if time >= @latest { counts_ends(@ended, @abandoned, @limit, @ends, time) }
  }

// How many turns overlap the period from `start`: those that began before it was over, less those
// that had ended before it started.
spec fn turns_during(
  begins: [MonotonicTime],
  ends: [MonotonicTime],
  start: MonotonicTime,
  per: Duration,
) -> Int {
  begins.count(time => time - start < per) - ends.count(time => time < start)
}

// How many turns ended less than a period before `now`, or end later.
spec fn recent_ends(ends: [MonotonicTime], now: MonotonicTime, per: Duration) -> Int {
  ends.count(time => now - time < per)
}

// Whether each recent end is counted. The window for a high rate may count one a little longer.
spec fn counts_ends(
  window: rate_limit.Window,
  abandoned: [MonotonicTime],
  limit: rate_limit.WindowLimit,
  ends: [MonotonicTime],
  now: MonotonicTime,
) -> Bool {
  used = window.used_at(limit, micros_of(now)) + recent_ends(abandoned, now, limit.per)
  recent = recent_ends(ends, now, limit.per)
  if limit.n <= limit.exact { used == recent } else { used >= recent }
}

// Returns a provider of Pace, for a catalog that allows `queries` in any period of length `per`.
pub fn stated_rate(queries: Int, per: Duration) -> Pacer uses nothing {
  require 1 <= queries <= 0x7fff_ffff, 0s < per <= 366 * 24h

  claim result.limit == rate_limit.WindowLimit { n: queries, per }
  claim result.begins.is_empty() and result.paused_until == MonotonicTime.distant_past()

  Pacer { limit: rate_limit.WindowLimit { n: queries, per } }
}

// Returns a ticket for the end of the line.
internal fn Pacer.join(edit self) -> Int {
  claim @line == old @line + [result] and every earlier in old @line { earlier < result }

  ticket = @next_ticket
  @next_ticket += 1
  @line.push(ticket)
  ticket
}

// Takes a ticket out of the line, if it's still there.
internal fn Pacer.leave(edit self, ticket: Int) {
  claim @line == (old @line).filter(other => other != ticket)

  @line.retain(other => other != ticket)
}

// Counts a new query, or else returns the least time until one can be counted. A turn is kept
// for each reader that's ahead in the line.
internal fn Pacer.begin(edit self, ticket: Int) -> rate_limit.Decision uses Clock {
  // The history has each turn that's given, at the time that the clock showed.
  claim last Clock.monotonic returned time and @latest == max(old @latest, time)
  claim @begins == if result is :allowed { old @begins + [@latest] } else { old @begins }
  claim @ends == old @ends and @paused_until == old @paused_until
  claim if result is :allowed { @latest >= @paused_until }

  // No reader takes a turn that an earlier one needs, or loses its place without getting a turn.
  spec earlier = (old @line).count(other => other < ticket)
  claim if result is :allowed {
    @in_flight + recent_ends(@ends, @latest, @limit.per) + earlier <= @limit.n
  }

  claim @line
    == if result is :allowed { (old @line).filter(other => other != ticket) } else { old @line }

  // Unless the rate is high, a turn is only put off during a pause, or when the rate is used up or
  // kept for earlier readers.
  claim if @limit.n <= @limit.exact and result is :wait(_) {
    @latest < @paused_until
      or @in_flight + recent_ends(@ends, @latest, @limit.per) + earlier >= @limit.n
  }

  now = max(@latest, Clock.monotonic())
  proof rate_limit.used_never_grows(@ended, @limit, micros_of(@latest), micros_of(now))
  @latest = now
  if now < @paused_until { return :wait(@paused_until - now) }

  @abandoned.retain(end => now - end < @limit.per)
  ahead = @line.count(other => other < ticket)
  if @ended.remaining(@limit, now) <= @in_flight + @abandoned.size + ahead {
    return :wait(@time_until_one_expires(now))
  }

  prove every start: MonotonicTime {
    turns_during(@begins + [now], @ends, start, @limit.per) <= @limit.n
  } by {
    one_more_turn_fits(@begins, @ends, now, start, @limit)
  }

  @line.retain(other => other != ticket)
  @in_flight += 1
  @begins = proof_only(@begins + [now])
  :allowed
}

// The least time until one of the queries that are counted now no longer is.
fn Pacer.time_until_one_expires(self, now: MonotonicTime) -> Duration {
  is_idle = @ended.is_idle(@limit, now)
  wait = if is_idle { @limit.per } else { @ended.time_until_refill(@limit, now) }
  if @abandoned.min() is some(end) { min(wait, end + @limit.per - now) } else { wait }
}

// Ends a query that the catalog has answered, or that was never sent.
internal fn Pacer.end(edit self) uses Clock {
  claim last Clock.monotonic returned time and @latest == max(old @latest, time)
  claim @ends == old @ends + [@latest] and @begins == old @begins

  now = max(@latest, Clock.monotonic())
  spec before = @ended
  proof rate_limit.used_never_grows(@ended, @limit, micros_of(@latest), micros_of(now))
  @in_flight = Size.of(@in_flight - 1) else panic("only a query that began can end")
  decision = @ended.try_take(@limit, now)

  // A panic here would end the user's whole process, so this shows that it can't happen.
  prove decision is :allowed
  if decision is :wait(_) { panic("`begin` left enough of the rate for it") }

  proof rate_limit.take_keeps_well_formed(before, @ended, @limit, now, 1)
  proof rate_limit.take_counts_once(before, @ended, @limit, now, 1, micros_of(now))
  prove every time: MonotonicTime {
    if time >= now { counts_ends(@ended, @abandoned, @limit, @ends + [now], time) }
  } by {
    rate_limit.take_counts_once(before, @ended, @limit, now, 1, micros_of(time))
  }

  @latest = now
  @ends = proof_only(@ends + [now])
}

// Gives up on a query that got no answer.
internal fn Pacer.abandon(edit self) uses Clock {
  claim last Clock.monotonic returned now and @ends == old @ends + [max(@latest, now) + 1m]
  claim @begins == old @begins

  end = max(@latest, Clock.monotonic()) + late_arrival
  @in_flight = Size.of(@in_flight - 1) else panic("only a query that began can be abandoned")
  @abandoned.push(end)
  @ends = proof_only(@ends + [end])
}

// Gives nobody a turn until `duration` has passed. It never shortens an earlier pause.
internal fn Pacer.pause(edit self, duration: Duration) uses Clock {
  claim last Clock.monotonic returned now
    and @paused_until == max(old @paused_until, now + duration)
  claim @begins == old @begins and @ends == old @ends and @latest == old @latest

  @paused_until = max(@paused_until, Clock.monotonic() + duration)
}

// Any earlier turn that shares a period with one that begins now is still going, or ended recently.
proof fn one_more_turn_fits(
  begins: [MonotonicTime],
  ends: [MonotonicTime],
  now: MonotonicTime,
  start: MonotonicTime,
  limit: rate_limit.WindowLimit,
) {
  require turns_during(begins, ends, start, limit.per) <= limit.n
  require begins.size - ends.size + recent_ends(ends, now, limit.per) < limit.n

  claim turns_during(begins + [now], ends, start, limit.per) <= limit.n
}

// The right to make one query. Dropping it abandons the query, as when its task is stopped.
unique type Turn {} cleanup Pace.abandon()

fn Turn.end(take self) {
  Pace.end()
  @cancel_cleanup()
}

spec fn holds_a_turn() -> Bool {
  last Pace.begin returned :allowed and Pace.end never called and Pace.abandon never called
}

// Whether a turn was given back once if one was given, and otherwise none was. Once too often would
// free a turn that another reader still holds, and never would use up the rate for good.
spec fn ends_only_its_own_turn() -> Bool {
  Pace.end.calls.size + Pace.abandon.calls.size
    == Pace.begin.calls.count(call => call.result is some(:allowed))
}

// A reader's place in the line, which it leaves even if its task is stopped.
unique type Place { ticket: Int } cleanup Pace.leave(ticket)

// Waits for a turn. It fails as soon as it's clear that none will come within `max_wait`.
fn take_turn(max_wait: Duration) -> Turn fails CatalogError {
  claim if succeeds { last Pace.begin returned :allowed }
  claim Pace.join.calls.size == 1
  claim before Pace.begin(ticket) { Pace.join returned ticket and Pace.leave never called }

  deadline = Clock.monotonic() + max_wait
  place = Place { ticket: Pace.join() }
  loop {
    if tasks.is_canceled() { fail :canceled }
    :wait(delay) = Pace.begin(place.ticket) else return Turn {}
    if Clock.monotonic() + delay > deadline { fail :throttled }
    _ = tasks.sleep(delay)
  }
}
