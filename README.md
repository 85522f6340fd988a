# probe_catalog

A Stet package that picks a spring probe and a receptacle for each test pad of a bed-of-nails fixture, from a supplier's catalog. It returns the chosen parts, a bill of materials, and each pad that it couldn't serve, with the reason. Given nets, it also picks which of their pads to probe. It comes with fakes of the catalog for your tests.

## Using it
Add the package, and put `may use Clock, tasks, grants.Site` below its entry in package.stet. Your program's limits there also have to allow the supplier's host, as in `may connect to 127.0.0.1:8000`.

    stet add ../probe_catalog fixtures/probe_catalog

```stet
import fixtures/probe_catalog { Catalog, HttpCatalog, Pace, Pad }
import grants
import web

// Lengths are exact, and in millimeters.
const board: List<Pad> = [
  Pad { name: "GND", x: 0, y: 0, diameter: 1.5, finish: :hasl },
  Pad { name: "SWDIO", x: 1.27, y: 0, diameter: 0.8, finish: :enig },
]

fn main() {
  // Your program chooses the host, holds any key, and says what the package may ask for.
  supplier = web.Client { site: web.site("http://127.0.0.1:8000") }
  rules = [
    grants.get("/probes").allow_extra([], ["cursor"]).max_calls(10_000),
    grants.get("/receptacles").allow_extra([], ["cursor"]).max_calls(10_000),
  ]

  with grants.Site = grants.allow(supplier, rules),
      Catalog = HttpCatalog {},
      Pace = probe_catalog.stated_rate(5, per: 1s) {
    plan = probe_catalog.plan_fixture(board)
    for choice in plan.chosen { Console.print("{choice.pad.name}: {choice.probe.number}") }
    for refusal in plan.unserved { Console.print("{refusal.pad.name}: {refusal.reason}") }
    for number, quantity in plan.bill.receptacles { Console.print("{quantity} x {number}") }
  }
}
```

Provide `Pace` once, around all your plans and tasks, since each provider keeps its own count. `max_calls` also counts all their queries and retries together, so raise it in a program that keeps running. `plan_fixture` fails with a `CatalogError` if it can't read the whole catalog, and takes `Limits` for retries, waits and pages. To try several layouts without more queries, call `read_inventory()` once, and then its `plan(pads)`.

demo/main.stet is a longer example. To run it against the sample catalog:

    stet build demo/main.stet -o tmp/demo
    python3 -m http.server 8000 --bind 127.0.0.1 -d demo/catalog   # in another terminal
    tmp/demo

## How parts are chosen
A probe will do if its tip suits the finish and is narrower than the pad, and a receptacle of its series is at least as wide as its barrel and fits the pitch to the nearest pad, with its clearance on both sides. Of those in stock, the widest barrel wins, and then the best tip.

| Finish | Tips, best first |
|-|-|
| `hasl` | crown, serrated, chisel |
| `lead_free_hasl` | chisel, blade, crown |
| `osp`, `bare_copper` | blade, spear, chisel |
| `immersion_tin`, `immersion_silver` | crown, serrated, dome |
| `enig`, `hard_gold` | dome, flat |

An unserved pad gets the first of these reasons that applies: `no_suitable_tip`, `pad_too_small` (with the narrowest tip), `no_receptacle`, `too_close` (with the neighbor and the pitch) and `out_of_stock`.

Planning 10,000 pads from 5,000 probes takes about 3 seconds. The time grows with the square of the pads, so 100,000 take about half a minute, even from a small catalog.

## Planning by nets
If any of a net's pads would do, give them all, and the package picks among them. Call `plan_fixture_by_nets(nets)` in place of `plan_fixture(pads)`, with the same providers, `Limits` and errors. If you've already read an inventory, call its `plan_by_nets(nets)`.

```stet
import fixtures/probe_catalog { BoardNet, Coordinate, Pad }

fn pad(name: Str, x: Coordinate) -> Pad { Pad { name, x, y: 0, diameter: 1, finish: :enig } }

test "a probe moves aside for another net" with probe_catalog {
  // By default, a net wants one probe and has priority 0.
  nets = [
    BoardNet { name: "RESET", pads: [pad("TP1", 0), pad("TP2", 10)], priority: 1 },
    BoardNet { name: "SWDIO", pads: [pad("TP3", 1.1)] },
    BoardNet { name: "GND", pads: [pad("TP4", 20), pad("TP5", 21)], wanted: 2 },
  ]

  plan = probe_catalog.plan_fixture_by_nets(nets)
  expect plan.chosen.map(choice => "{nets[choice.id.net].name} at {choice.pad.name}")
    == ["RESET at TP2", "SWDIO at TP3", "GND at TP4"]
  expect plan.unserved[0].pad.name == "TP1" and plan.unserved[0].reason == :not_needed
  expect plan.unserved[1].reason is :too_close(near) and near.pitch == 1
  expect plan.short.map(net => "{net.name} has {net.got} of {net.wanted}") == ["GND has 1 of 2"]
  expect plan.bill.probes["P100-dome"] == 3
}
```

The plan has `chosen`, `unserved` and `short`, each in the order given, and the `bill`. A pad's `id` has its net's place in your list, as `net`, and its own place in that net, as `index`. A short net keeps what it got.

Only probed pads take room, so a pad's pitch is to the nearest probed pad. A pad is *open* if it and every probed pad can have parts once it's added, and they change to slimmer parts to allow that.

Nets go by higher priority, then by the fewest spare pads, and then as given. A net's spare pads are those that would be served if alone on the board, less the probes that it wants. Each probe goes to the first short net that can take one, in the first of these ways that works:
1. It takes its open pad that would get the widest barrel, and of equals the first listed.
2. It takes its first listed pad that's too close to just one probe, if that probe's net would then have another open pad. That probe moves there, picking as in 1.

In the end, each probed pad has the best parts that are left for it. Scarce stock goes to the earlier nets, but a pad that's picked late takes what's left if the nets' order would leave another probe without parts.

An unprobed pad is `not_needed` if its net has all its probes, and otherwise gets the first reason above that applies, as a `NetReason`. Here `too_close` means that no listed parts for this pad, or none for a probed pad, fit the pitch between the two. It names the nearest such pad. `out_of_stock` may also mean that a probed neighbor has no slimmer parts left.

A crowded board of 2,000 nets and 5,000 pads takes about this long:

| Catalog | With plenty of stock | When parts run out |
|-|-|-|
| The sample | 0.1 s | up to 5 s |
| Up to 5,000 probes, and 100 kinds of receptacle in each series | 1 s | 2 to 6 s |
| 20,000 probes | 2 to 4 s | 4 to 6 s |

With plenty of stock, 1,000 kinds of receptacle in each series add about a second. When a part runs out, the pads that it holds up are tried again after each probe. These are still slow:
- **A larger board.** With plenty of stock, the time grows with the square of the pads, so 100,000 take about a minute. When a part runs out it grows faster, and 10,000 can take over half a minute.
- **A net that wants thousands of probes, when a part runs out.** That can take many minutes. One that wants 100 of its 1,000 pads takes up to about 5 seconds.
- **Hundreds of kinds of receptacle in each series that all run out.** With 500 kinds and one of each, that board takes over 20 seconds.

## Spare probes
To order spares, pass `spare_percent` to `plan_fixture` or `plan_fixture_by_nets`, or to an inventory's `plan` or `plan_by_nets`. Each probe's part number gets that percentage of the number chosen, rounded up, **or what the supplier has left if that's less.** No other part makes up the difference. Receptacles get none, and nothing else in the plan changes.

```stet
test "the bill includes spares" with probe_catalog {
  pads = [pad("TP1", 0), pad("TP2", 10), pad("TP3", 20)]
  plan = probe_catalog.plan_fixture(pads, spare_percent: 50)
  expect plan.bill.probes["P100-dome"] == 5 and plan.spares()["P100-dome"] == 2
  expect plan.bill.receptacles["R100"] == 3
}
```

The bill's quantities are what to order, so they include the spares. `plan.spares()` says how many of each part number are spares, and leaves out those that have none.

The percentage is a `SparePercent`, a whole number from 0 to 100, and is 0 by default. Any other is refused, by the compiler if it can tell, or else by a panic before any query. For one that a user typed, `SparePercent.of(number)` returns none if it's out of range.

## The catalog
`HttpCatalog` asks for `GET /probes` and `GET /receptacles`, and for each later page adds `?cursor=` with the last answer's `next`. The last page has no `next`. A receptacle's `diameter` covers its hole. Stet's grants limit a page to 16 MiB, and a path with its cursor to 2,000 bytes. A part number that's listed twice counts as its later listing.

    {"items": [{"number": "P50-dome", "series": "50", "tip": "dome", "tip_diameter": 0.4, "barrel_diameter": 0.78, "stock": 500}], "next": "2"}
    {"items": [{"number": "R50", "series": "50", "diameter": 0.97, "clearance": 0.15, "stock": 500}]}

For a supplier with another API, write your own provider of the port `Catalog`, which has two operations. Have it answer `lost` for a request that was sent and got no response, since that may still arrive.

## Limits
- **Give pads that overlap as one pad.** Only receptacles are kept apart, so two 2 mm pads at a pitch of 1.27 mm can get 1.5 mm tips, which would touch.
- A plan is for one side of one board, and its pads are round. For another shape, give the largest circle that fits inside it. A length has at most four decimal places, and is at most 100 m.
- The clearance is a ring around each receptacle, so two holes are kept apart by the sum of theirs. If your supplier means the whole wall between two holes, plans have more room than they need.
- A receptacle has to fit the whole pitch, even if its neighbor is slimmer. When you plan by pads, a neighbor that gets no probe counts too, so two pads that are too close are both refused.
- Planning by nets moves one probe at a time, so a net can be short though some other choice of pads would serve every net.
- A probe only moves for a pad that's too close to it by the listed parts. If only sold-out parts would fit the pad beside it, the probe stays and the pad gets `out_of_stock`, even if a move would have served it.
- Scarce stock isn't shared at its best. A pad with plenty of room can take the last slim receptacle, though a wider one is in stock, and a crowded pad then gets `out_of_stock`. Nothing is reserved, so two plans may count on the same stock.
- Spares come from the stock that the pads leave, so a probe that's running out gets fewer than you asked for, or none. The plan doesn't flag that, but the probe's quantity in the bill is then its whole `stock`.
- You give the rate, from the supplier's terms. Each `Pace` counts from zero, so two processes, or one that's restarted at once, can together exceed it.
- A query that got no answer keeps its turn for a minute, which holds up the next one if the rate allows no other. One that reaches the supplier later still can exceed the rate.
- A Retry-After is obeyed however long it is. After one of years, every read fails as `throttled` until you make a new `Pace`.
- If a response's body breaks off or is too large, the package can't get its headers. After such a 429, all readers wait 30 s, so a longer Retry-After is still missed. After such a 408 or 5xx, they only wait as after any failed query.
- `HttpCatalog` only speaks the API above.

## Testing your tool
A test that says `with probe_catalog` gets a well-stocked `FakeCatalog` and a `Pace`. Its waits take no real time.

```stet
test "every pad is served" with probe_catalog {
  expect probe_catalog.plan_fixture(board).chosen.size == 2
}

test "stock runs out" with probe_catalog, Catalog = probe_catalog.out_of_stock_catalog(left: 1) {
  expect probe_catalog.plan_fixture(board).unserved[0].reason == :out_of_stock
}

test "it's throttled" with probe_catalog, Catalog = probe_catalog.throttling_catalog(2, 10s) {
  expect probe_catalog.plan_fixture(board) succeeds
  expect Catalog.throttled == 1
}
```

`Catalog.sell_out(number)` empties one part's stock, and `FakeCatalog { inventory }` lists parts of your own. probe_catalog.fakes describes the sample parts.

## What's proved
`plan_fixture` reads the catalog once, under your `Limits`, and plans all of your pads from what it read. It fails only if the reading does. The same goes for `plan_fixture_by_nets` and your nets.

**A plan by pads,** for any pads and whatever parts were read:
- No two chosen receptacles overlap, counting each one's drilling clearance.
- Every chosen tip is narrower than its pad, and is one that the table above gives for its finish. The proofs read their own copy of that table, and a test compares it with this page.
- Every chosen probe and receptacle is one that was read, and the two are of the same series. The barrel is no wider than its receptacle, or than the pitch to the nearest pad.
- Each pad gets exactly one probe or one reason, and the reason is true. Both lists are in the order of the pads.
- Once the chosen parts are taken out of the stock, no parts are left that would do for an unserved pad, and none that would be better for a served one.
- The bill's quantities are those of the chosen parts and the spares, and none is more than the listed stock.
- Pads are lined up for parts with those that have the fewest usable probes first, and equal ones as they were given. That scarce parts then go out in that order is only tested. The order doesn't always serve as many pads as it could, so `out_of_stock` may mean that a pad which had other options took the part.

**A plan by nets,** for any nets and whatever parts were read:
- The rules above for overlaps, tips, barrels, listed parts and the bill all hold, with the pitch measured to the nearest probed pad.
- Once the chosen parts are taken out of the stock, no parts are left that would be better for a probed pad.
- Each pad gets exactly one probe or one reason, which is the first that applies. `too_close` names the right pad and pitch.
- A pad is only `out_of_stock` if the catalog lists parts for it, no probe is too close, and no leftover parts would fit beside the chosen ones. That its neighbors couldn't have made room by taking slimmer parts is only tested.
- `short` has just the nets that lack probes, with the right counts. All three lists are in the order given.

The search that picks the pads isn't proved. Its answer is checked on every call, and the call panics unless every picked pad has parts, no net has more probes than it wants, and leftover parts would serve no pad of a short net beside the probes as they stand. The rules above rest on that check.

**Spares,** in both kinds of plan and at any percentage:
- They never change which pads are probed, their parts, any reason, the short nets or the receptacles in the bill.
- Each probe's quantity in the bill is the number chosen plus what `spares()` gives for it, and `spares()` leaves out a probe that has none.
- Each probe's spares are its percentage of the number chosen, rounded up, or all that's left of it if that's less.

**The rate.** A *reader* is a call that's reading the catalog, and a *turn* is `Pace`'s permission for one query.
- The package only queries the catalog while it holds a turn, and makes one query in a turn. `HttpCatalog` sends at most one request for a query.
- Both ways of planning take their turns from your `Pace`, and give each one back once. A query that got no answer, as after a timeout, a cancel or a `lost`, keeps its turn for a minute more. Nothing but review stops a function that's added to the package from abandoning another reader's turn.
- No period of the stated length overlaps more turns from one `Pace` than the stated rate allows, however long each lasts.
- A wait that the catalog asks for starts a pause at least that long, before the reader tries again or gives up, even if it was canceled during the query.
- No reader gets a turn during a pause, and no pause is ever shortened.
- A reader only gets a turn if that leaves one for each reader that has waited longer.
- At a rate of up to 64 queries in a period, `Pace` only puts a turn off during a pause, or when the rate is used up or kept for those readers.

So the catalog gets queries within its rate if each arrives during its turn. One that reaches the supplier more than a minute after it was given up on can arrive above the rate. So can those of a second `Pace`, or of a provider of your own that retries.

**Reading the catalog:**
- A read only succeeds if it has followed the cursors of both lists from the first page to the last. Every part number on those pages is then in the inventory, and each part there is one that they listed.
- It reads at most `max_pages` pages of each list, and asks for each at most `max_attempts` times.

The rules for the rate and for reading start from what the provider of `Catalog` answers. How `HttpCatalog` gets that from a response is only tested, and a damaged response's Retry-After is lost, as Limits says. The proofs also take the claims of Stet's own library as given, including those of its rate limiter.

## What's only tested
- Which pads are picked by nets, which nets get scarce parts, and that the check of the search never panics. Whole plans are compared with a slow model's.
- That a net gets at least as many probes as it would with all the nets of lower priority off the board.
- That a crowded board of 2,000 nets takes under 10 seconds, with the sample catalog and plenty of stock, and with 15 large or scarce catalogs.
- That the one-line function `ask_once` passes each cursor and answer along unchanged. The proofs about pages, and that a pause starts before the next try, stop on either side of it.
- That `HttpCatalog` turns a response into the right answer: the JSON, the cursors, each status, Retry-After, the 30 s after a damaged 429, and which requests are `lost`.
- That a read succeeds when the catalog answers, and which error it gives otherwise. That includes the retries, their doubling waits, `max_wait` and canceling.
- How long `Pace` has a reader wait, that one which gives up leaves the line, and that a rate above 64 can be used in full.
- That a reader that panics gives its turn back, and that queries really arrive within the rate. The tests have many readers at once, several cores, lost, slow and late queries, and a real HTTP server.
- That a part number that's listed twice counts as its later listing.
- That there are no spares by default, and that a percentage out of range is refused before any query.
- The fakes.

Sizes are checked at run time, as a pad is made or a part is read, and so are `spare_percent` and the arguments of `stated_rate`. The table of tips is this package's own judgment, so compare it with your supplier's advice.
