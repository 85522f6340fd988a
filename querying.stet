// Makes one query of the catalog, during one turn.
//
// Each of a port's operations has its own type of reply, and neither code nor claims can be generic
// over operations. So each list has its own `ask_for_` function and `_reply` spec function. Those
// only make a `Reply`, and what that means is said once for both lists.

part of probe_catalog

// What came back from a query. An answer is `interrupted` if it came after a timeout or a cancel.
type Reply<Item: Owned> = whole(Answer<Item>) | interrupted(Answer<Item>) | missing

// Waits for a turn, and asks for one page. It never fails once it has an answer that counts, so a
// canceled reader still passes on a wait.
fn ask_for_probes(cursor: Text?, limits: Limits) -> Answer<Probe> fails CatalogError {
  claim before Catalog.probes(_) { holds_a_turn() }
  claim Catalog.probes.calls.size <= 1
  claim Catalog.receptacles never called
  claim ends_only_its_own_turn()
  claim before Pace.end() {
    last Catalog.probes returned reply and is_over(probes_reply(reply))
  }

  claim if fails {
    every Catalog.probes returned reply { counted_answer(probes_reply(reply)) is none }
  }

  claim if succeeds {
    last Catalog.probes(cursor) returned reply and passes_on(result, probes_reply(reply))
  }

  turn = take_turn(limits.max_wait)
  turn.finish<Probe>(match Catalog.probes(cursor) {
    :ok(answer) => :whole(answer)
    :cut_short(:ok(answer)) => :interrupted(answer)
    :timed_out | :canceled | :malformed => :missing
  })
}

// The same, for receptacles.
fn ask_for_receptacles(cursor: Text?, limits: Limits) -> Answer<Receptacle> fails CatalogError {
  claim before Catalog.receptacles(_) { holds_a_turn() }
  claim Catalog.receptacles.calls.size <= 1
  claim Catalog.probes never called
  claim ends_only_its_own_turn()
  claim before Pace.end() {
    last Catalog.receptacles returned reply and is_over(receptacles_reply(reply))
  }

  claim if fails {
    every Catalog.receptacles returned reply { counted_answer(receptacles_reply(reply)) is none }
  }

  claim if succeeds {
    last Catalog.receptacles(cursor) returned reply and passes_on(result, receptacles_reply(reply))
  }

  turn = take_turn(limits.max_wait)
  turn.finish<Receptacle>(match Catalog.receptacles(cursor) {
    :ok(answer) => :whole(answer)
    :cut_short(:ok(answer)) => :interrupted(answer)
    :timed_out | :canceled | :malformed => :missing
  })
}

// Returns the answer that the reply counts as, and ends the turn unless the query may still be on
// its way. Such a turn is dropped, which abandons it.
fn Turn.finish<Item: Owned>(take self, take reply: Reply<Item>) -> Answer<Item> fails CatalogError {
  answer: Answer<Item> = match take reply {
    :whole(whole) => whole
    :interrupted(:throttled(asked)) => :throttled(asked)
    :interrupted(_) | :missing => {
      if tasks.is_canceled() { fail :canceled }
      :lost("no complete answer came in time")
    }
  }

  if answer is not :lost(_) { @end() }
  answer
}

// An interrupted answer may be incomplete, but a wait that it asks for still counts.
spec fn counted_answer<Item: Owned + Copy>(reply: Reply<Item>) -> Answer<Item>? {
  match reply {
    :whole(answer) => answer
    :interrupted(:throttled(asked)) => :throttled(asked)
    else => none
  }
}

// Whether `answer` is the catalog's, unchanged, or else is `lost` because the catalog gave none.
spec fn passes_on<Item: Owned + Copy>(answer: Answer<Item>, reply: Reply<Item>) -> Bool {
  if counted_answer(reply) is some(given) { identical(answer, given) } else { answer is :lost(_) }
}

// Whether the query can no longer be on its way to the catalog.
spec fn is_over<Item: Owned + Copy>(reply: Reply<Item>) -> Bool {
  counted_answer(reply) is some(answer) and answer is not :lost(_)
}

spec fn probes_reply(reply: Catalog.probes) -> Reply<Probe> {
  match reply {
    :ok(answer) => :whole(answer)
    :cut_short(:ok(answer)) => :interrupted(answer)
    else => :missing
  }
}

spec fn receptacles_reply(reply: Catalog.receptacles) -> Reply<Receptacle> {
  match reply {
    :ok(answer) => :whole(answer)
    :cut_short(:ok(answer)) => :interrupted(answer)
    else => :missing
  }
}
