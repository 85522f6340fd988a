import cores
import sim

test "a short pause doesn't cancel a longer one, whichever comes first" {
  var pacer = stated_rate(5, 1s)
  (first, second) = each((1m, 1s), (1s, 1m), (1m, 0s), (1m, -1h))
  ticket = pacer.join()
  pacer.pause(first)
  pacer.pause(second)
  expect pacer.begin(ticket) == :wait(1m)
}

// Asks for a turn once, as a reader that won't wait.
fn Pacer.try_begin(edit self) -> rate_limit.Decision {
  ticket = @join()
  decision = @begin(ticket)
  @leave(ticket)
  decision
}

test "the last turn of a high rate is given, and no more" {
  queries = each(64, 65, 1_000)
  var pacer = stated_rate(queries, 1m)
  for _ in 0..queries {
    expect pacer.try_begin() == :allowed
    sim.sleep(10ms)
    pacer.end()
  }

  expect pacer.try_begin() is :wait(_)
  sim.sleep(1m)
  for _ in 0..queries { expect pacer.try_begin() == :allowed }
  expect pacer.try_begin() == :wait(1m)
}

test "a turn that's exactly max_wait away is waited for" with Pace = stated_rate(1, 10s) {
  sim.set_max_delay(0ms)
  take_turn(0s).end()
  expect take_turn(9_999ms) fails :throttled
  expect take_turn(10s) succeeds
}

test "max_wait covers all of a turn's waits together" with Pace = stated_rate(1, 10s) {
  start = Clock.monotonic()
  _held = take_turn(0s)
  expect take_turn(25s) fails :throttled
  expect 20s <= Clock.monotonic() - start < 21s
}

test "a reader that gives up or is canceled doesn't hold up those behind it"
    with Pace = stated_rate(1, 10s) {
  take_turn(0s).end()
  expect take_turn(1s) fails :throttled
  expect tasks.limit_waits(1s, () => take_turn(1m)) fails :canceled
  expect take_turn(10s) succeeds
}

test "readers on several cores share the rate" with Pace = stated_rate(2, 1s) {
  simulate(only: [], () => {
    times = cores
      .map([0, 1, 2, 3, 4], _ => {
        turn = take_turn(1m)
        began = Clock.monotonic()
        turn.end()
        began
      })
      .sorted()

    for at in 2..times.size { expect times[at] - times[at - 2] >= 1s }
  })
}

// Times are drawn in whole seconds from a few values, so that they often tie.
type Seconds = Int where 0 <= it <= 4
type FewQueries = Int where 1 <= it <= 3
type Reader = Int where 0 <= it <= 2

type PaceStep =
  | begin(Reader)
  | leave(Reader)
  | end
  | abandon
  | pause(Seconds)
  | sleep(Seconds)
  | long_sleep

test "turns and waits agree with a plain list" (queries: FewQueries, steps: List<PaceStep>) {
  sim.set_max_delay(0ms)
  var pacer = stated_rate(queries, 3s)
  var in_flight = 0, ends = List<MonotonicTime>(), pauses = List<MonotonicTime>()
  var line = List<Reader>(), tickets = Map<Reader, Int>()
  for step in steps {
    now = Clock.monotonic()
    match step {
      :begin(reader) => {
        if not line.has(reader) {
          line.push(reader)
          tickets[reader] = pacer.join()
        }

        ahead = line.find(reader) else panic("it has just joined")
        recent = ends.filter(time => time + 3s > now)
        expected: rate_limit.Decision = if pauses.max() is some(until) and until > now {
          :wait(until - now)
        } else if in_flight + recent.size + ahead < queries {
          :allowed
        } else {
          :wait(min(recent.min() else now, now) + 3s - now)
        }

        expect pacer.begin(tickets[reader]) == expected
        if expected is :allowed {
          in_flight += 1
          line.retain(other => other != reader)
        }
      }
      :leave(reader) => if tickets.get(reader) is some(ticket) {
        pacer.leave(ticket)
        line.retain(other => other != reader)
      }
      :end => if in_flight > 0 {
        pacer.end()
        in_flight -= 1
        ends.push(now)
      }
      :abandon => if in_flight > 0 {
        pacer.abandon()
        in_flight -= 1
        ends.push(now + 1m)
      }
      :pause(seconds) => {
        pacer.pause(seconds * 1s)
        pauses.push(now + seconds * 1s)
      }
      :sleep(seconds) => sim.sleep(seconds * 1s)
      :long_sleep => sim.sleep(59s)
    }
  }
}
