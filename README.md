# probe_catalog

This Stet package is for programs that design bed-of-nails fixtures, which test a circuit board by pressing a spring probe onto each test pad. You give it the pads. It reads a supplier's catalog, and picks a probe for each pad and a receptacle to hold that probe. It returns the chosen parts, a bill of materials, and each pad that it couldn't serve, with the reason.

It's proved that no two receptacles overlap, that every tip is narrower than its pad, and that each pad gets exactly one probe or one reason. [What's proved](#whats-proved) and [What's only tested](#whats-only-tested) say more.

## Your first plan
This example plans three pads from the *demo catalog*, which is the two files in demo/catalog. Start in the folder that holds this package's folder, probe_catalog. Serve the demo catalog from one terminal, and leave it running:

    python3 -m http.server 8000 --bind 127.0.0.1 -d probe_catalog/demo/catalog

In another terminal, make a program and add the package. The third line lets the package wait and send queries through your program.

    stet new fixture tool empty && cd fixture
    stet add ../probe_catalog fixtures/probe_catalog
    echo '  may use Clock, tasks, grants.Site' >> package.stet

Put this in src/main.stet:

```stet
import fixtures/probe_catalog { Catalog, HttpCatalog, Pace, Pad }
import grants
import web

// Lengths are exact, and in millimeters.
const board: List<Pad> = [
  Pad { name: "GND", x: 0, y: 0, diameter: 1.5, finish: :hasl },
  Pad { name: "SWDIO", x: 1.27, y: 0, diameter: 0.8, finish: :enig },
  Pad { name: "RESET", x: 10, y: 0, diameter: 0.3, finish: :enig },
]

fn main() {
  // Your program chooses the host, holds any key, and says what the package may ask for.
  supplier = web.Client { site: web.site("http://127.0.0.1:8000") }
  rules = [
    grants.get("/probes").allow_extra([], ["cursor"]).max_calls(10_000),
    grants.get("/receptacles").allow_extra([], ["cursor"]).max_calls(10_000),
  ]

  with grants.Site = grants.allow(supplier, rules),
      Catalog = HttpCatalog {},
      Pace = probe_catalog.stated_rate(5, per: 1s) {
    plan = probe_catalog.plan_fixture(board)
    for choice in plan.chosen {
      Console.print("{choice.pad.name}: {choice.probe.number} in {choice.receptacle.number}")
    }

    for refusal in plan.unserved { Console.print("{refusal.pad.name}: {refusal.reason}") }
    for number, quantity in plan.bill.probes { Console.print("order {quantity} x {number}") }
    for number, quantity in plan.bill.receptacles { Console.print("order {quantity} x {number}") }
  }
}
```

Then let the program connect to the catalog, and run it:

    stet needs --fix
    stet run

It prints this. RESET gets no probe, because the narrowest tip is 0.4 mm wide.

```text
GND: P50-crown in R50
SWDIO: P50-dome in R50
RESET: pad_too_small(0.4000)
order 1 x P50-crown
order 1 x P50-dome
order 2 x R50
```

The plan's `chosen` and `unserved` are each in the order of your pads. `plan_fixture` fails with a `CatalogError` if it can't read the whole catalog, and takes `Limits` for retries, waits and pages. To try several layouts without more queries, call `read_inventory()` once, and then its `plan(pads)`. demo/main.stet is a longer example, which puts each reason into words.

`Pace` keeps queries within the supplier's rate. Provide it once, around all your plans and tasks, since each provider keeps its own count. `max_calls` also counts all their queries and retries together, so raise it in a program that keeps running.

## How parts are chosen
A probe will do if its tip suits the finish and is narrower than the pad, and a receptacle of its series is at least as wide as its barrel and fits the pitch to the nearest pad, with its clearance on both sides. Of those in stock, the widest barrel wins, and then the best tip.

| Finish | Tips, best first |
|-|-|
| `hasl` | crown, serrated, chisel |
| `lead_free_hasl` | chisel, blade, crown |
| `osp`, `bare_copper` | blade, spear, chisel |
| `immersion_tin`, `immersion_silver` | crown, serrated, dome |
| `enig`, `hard_gold` | dome, flat |

The table is this package's own judgment, so compare it with your supplier's advice.

If stock is short, the pads that the fewest probes would do for take their parts first, and equal ones go in the order given. An unserved pad gets the first of these reasons that applies: `no_suitable_tip`, `pad_too_small` (with the narrowest tip), `no_receptacle`, `too_close` (with the neighbor and the pitch) and `out_of_stock`.

## Testing your tool
A test that says `with probe_catalog` needs no server. It gets a `Pace` and a well-stocked `FakeCatalog`, and its waits take no real time. That fake lists the *sample parts*, which probe_catalog.fakes describes. They aren't the same as the demo catalog's. These tests use the `board` above.

```stet
test "two pads are served" with probe_catalog {
  expect probe_catalog.plan_fixture(board).chosen.size == 2
}

test "stock runs out" with probe_catalog, Catalog = probe_catalog.out_of_stock_catalog(left: 1) {
  expect probe_catalog.plan_fixture(board).unserved[0].reason == :out_of_stock
}

test "it's throttled" with probe_catalog, Catalog = probe_catalog.throttling_catalog(2, 10s) {
  expect probe_catalog.plan_fixture(board) succeeds
  expect Catalog.throttled == 1
}
```

`Catalog.sell_out(number)` empties one part's stock, and `FakeCatalog { inventory }` lists parts of your own.

## Planning by nets
If any of a net's pads would do, give them all, and the package picks among them. Call `plan_fixture_by_nets(nets)` in place of `plan_fixture(pads)`, with the same providers, `Limits` and errors. If you've already read an inventory, call its `plan_by_nets(nets)`.

```stet
import fixtures/probe_catalog { BoardNet, Coordinate, Pad }

fn pad(name: Str, x: Coordinate) -> Pad { Pad { name, x, y: 0, diameter: 1, finish: :enig } }

test "a probe moves aside for another net" with probe_catalog {
  // By default, a net wants one probe and has priority 0.
  nets = [
    BoardNet { name: "RESET", pads: [pad("TP1", 0), pad("TP2", 10)], priority: 1 },
    BoardNet { name: "SWDIO", pads: [pad("TP3", 1.1)] },
    BoardNet { name: "GND", pads: [pad("TP4", 20), pad("TP5", 21)], wanted: 2 },
  ]

  plan = probe_catalog.plan_fixture_by_nets(nets)
  expect plan.chosen.map(choice => "{nets[choice.id.net].name} at {choice.pad.name}")
    == ["RESET at TP2", "SWDIO at TP3", "GND at TP4"]
  expect plan.unserved[0].pad.name == "TP1" and plan.unserved[0].reason == :not_needed
  expect plan.unserved[1].reason is :too_close(near) and near.pitch == 1
  expect plan.short.map(net => "{net.name} has {net.got} of {net.wanted}") == ["GND has 1 of 2"]
  expect plan.bill.probes["P100-dome"] == 3
}
```

The plan has `chosen`, `unserved` and `short`, each in the order given, and the `bill`. A pad's `id` has its net's place in your list, as `net`, and its own place in that net, as `index`. A short net keeps what it got.

Only probed pads take room, so a pad's pitch is to the nearest probed pad. A pad is *open* if it and every probed pad can have parts once it's added, and they change to slimmer parts to allow that.

Nets go by higher priority, then by the fewest spare pads, and then as given. A net's spare pads are those that would be served if alone on the board, less the probes that it wants. Each probe goes to the first short net that can take one, in the first of these ways that works:
1. It takes its open pad that would get the widest barrel, and of equals the first listed.
2. It takes its first listed pad that's too close to just one probe, if that probe's net would then have another open pad. That probe moves there, picking as in 1.

In the end, each probed pad has the best parts that are left for it. Scarce stock goes to the earlier nets, but a pad that's picked late takes what's left if the nets' order would leave another probe without parts.

An unprobed pad is `not_needed` if its net has all its probes, and otherwise gets the first reason above that applies, as a `NetReason`. Here `too_close` means that no listed parts for this pad, or none for a probed pad, fit the pitch between the two. It names the nearest such pad. `out_of_stock` may also mean that a probed neighbor has no slimmer parts left.

## Spare probes
To order spares, pass `spare_percent` to `plan_fixture` or `plan_fixture_by_nets`, or to an inventory's `plan` or `plan_by_nets`. Each probe's part number gets that percentage of the number chosen, rounded up, **or what the supplier has left if that's less.** No other part makes up the difference. Receptacles get none, and nothing else in the plan changes.

```stet
test "the bill includes spares" with probe_catalog {
  pads = [pad("TP1", 0), pad("TP2", 10), pad("TP3", 20)]
  plan = probe_catalog.plan_fixture(pads, spare_percent: 50)
  expect plan.bill.probes["P100-dome"] == 5 and plan.spares()["P100-dome"] == 2
  expect plan.bill.receptacles["R100"] == 3
}
```

The bill's quantities are what to order, so they include the spares. `plan.spares()` says how many of each part number are spares, and leaves out those that have none.

The percentage is a `SparePercent`, a whole number from 0 to 100, and is 0 by default. Any other is refused, by the compiler if it can tell, or else by a panic before any query. For one that a user typed, `SparePercent.of(number)` returns none if it's out of range.

## The catalog
`HttpCatalog` speaks only this small API. It asks for `GET /probes` and `GET /receptacles`, and for each later page adds `?cursor=` with the last answer's `next`. The last page has no `next`. A receptacle's `diameter` covers its hole. Stet's grants limit a page to 16 MiB, and a path with its cursor to 2,000 bytes.

    {"items": [{"number": "P50-dome", "series": "50", "tip": "dome", "tip_diameter": 0.4, "barrel_diameter": 0.78, "stock": 500}], "next": "2"}
    {"items": [{"number": "R50", "series": "50", "diameter": 0.97, "clearance": 0.15, "stock": 500}]}

With any provider, a part number that's listed twice counts as its later listing, even if that has no stock or is of another series.

For a supplier with another API, write your own provider of the port `Catalog`, which has two operations. Have it answer `lost` for a request that was sent and got no response, since that may still arrive.

## Limitations
- **Give pads that overlap as one pad.** Only receptacles are kept apart, so two 2 mm pads at a pitch of 1.27 mm can get 1.5 mm tips, which would touch.
- A plan is for one side of one board, and its pads are round. For another shape, give the largest circle that fits inside it. A length has at most four decimal places, and is at most 100 m.
- The clearance is a ring around each receptacle, so two holes are kept apart by the sum of theirs. If your supplier means the whole wall between two holes, plans have more room than they need.
- A receptacle has to fit the whole pitch, even if its neighbor is slimmer. When you plan by pads, a neighbor that gets no probe counts too, so two pads that are too close are both refused.
- Planning by nets moves one probe at a time, so a net can be short though some other choice of pads would serve every net.
- A probe only moves for a pad that's too close to it by the listed parts. If only sold-out parts would fit the pad beside it, the probe stays and the pad gets `out_of_stock`, even if a move would have served it.
- Scarce stock isn't shared at its best. A pad with plenty of room can take the last slim receptacle, though a wider one is in stock, and a crowded pad then gets `out_of_stock`. Nothing is reserved, so two plans may count on the same stock.
- Spares come from the stock that the pads leave, so a probe that's running out gets fewer than you asked for, or none. The plan doesn't flag that, but the probe's quantity in the bill is then its whole `stock`.
- You give the rate, from the supplier's terms. Each `Pace` counts from zero, so two processes, or one that's restarted at once, can together exceed it.
- A query that got no answer counts as under way for a minute more, which holds up the next one if the rate allows no other. One that reaches the supplier later still can exceed the rate.
- A Retry-After is obeyed however long it is. After one of years, every read fails as `throttled` until you make a new `Pace`.
- If a response's body breaks off or is too large, the package can't get its headers. After such a 429, all queries wait 30 s, so a longer Retry-After is still missed. After such a 408 or 5xx, they only wait as after any failed query.
- Planning 10,000 pads from 5,000 probes takes about 3 seconds. By nets, a crowded board of 5,000 pads takes from under a second to about 6 seconds, and is slowest when parts run out. With plenty of stock, both times grow with the square of the pads, so 100,000 take up to about a minute.
- Planning by nets can be much slower when parts run out. Then 10,000 pads, or 500 kinds of receptacle in each series, can take half a minute, and a net that wants thousands of probes can take many minutes.

## What's proved
The compiler proves these rules for any pads, nets and catalog. `stet prove --list-claims` lists the claims behind them.

**In both kinds of plan:**
- No two chosen receptacles overlap, counting each one's drilling clearance.
- Every chosen tip is narrower than its pad, and suits its finish. The proofs read their own copy of the table above, and a test compares it with this page.
- Every chosen part is one that was read. Each probe goes into its receptacle, and its barrel fits the pitch.
- Each pad gets exactly one probe or one reason, which is the first that applies. The lists are in the order given.
- Once the chosen parts are taken out of the stock, none are left that would be better for a probed pad. By pads, none are left that would serve another pad.
- The bill has exactly the chosen parts and the spares, and never more than the listed stock.
- Each probe gets the spares that are described above, and they change nothing but the probes in the bill.

**By nets,** `short` has just the nets that lack probes, with the right counts. The search that picks the pads isn't proved, so its answer is checked on every call, and the rules above rest on that check. The call panics unless every picked pad has parts, no net has more probes than it wants, and leftover parts would serve no pad of a short net beside the probes as they stand.

**In reading the catalog,** where a *reader* is a call that's reading it, and a *turn* is `Pace`'s permission for one query:
- A plan reads the catalog once, and fails only if that does. A read only succeeds if it has followed both lists from the first page to the last, and it keeps every part number. It stays within `max_pages` and `max_attempts`.
- Each query has a turn of its own, and `HttpCatalog` sends at most one request for it. No period of the stated length overlaps more turns from one `Pace` than the rate allows. So queries arrive within the rate if each arrives during its turn, and [Limitations](#limitations) says when they may not.
- A wait that the catalog asks for starts a pause at least that long, even if its reader is canceled or gives up. No reader gets a turn during a pause, or takes one that a reader who has waited longer needs.

These rules start from what the provider of `Catalog` answers, so they don't cover one of your own that retries. The proofs also take the claims of Stet's own library as given.

## What's only tested
- Which pads get scarce parts, and which pads are picked by nets, is compared with slow models. Tests also show that the check of the search doesn't panic, that a neighbor's slimmer parts wouldn't have served an `out_of_stock` pad, and that nets of lower priority cost a net no probes.
- Tests cover how `HttpCatalog` turns a response into an answer, including the JSON, the cursors, each status and Retry-After.
- Tests show that a read succeeds when the catalog answers, which error it gives otherwise, and how long it waits. They run many readers at once, with lost, slow and late queries, and one uses a real HTTP server.
- The proofs about pages, and that a pause starts before the next try, stop on either side of the one-line function `ask_once`. Only tests show that it passes each cursor and answer along.
- Tests cover the fakes, the default of no spares, and that a part's later listing is the one that's kept.
- A script plans crowded boards of 2,000 nets, and fails if one takes 10 seconds.

Sizes are checked at run time, as a pad is made or a part is read, and so are `spare_percent` and the arguments of `stated_rate`. Nothing but review stops a function that's added to the package from abandoning another reader's turn.
