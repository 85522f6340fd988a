# Reviews

## 2027-01-07, at bfc73de
One bug, of speed. No wrong plan, bill or read was found.

### Bug: planning by nets takes minutes when a large catalog's receptacles run out
**Input.** Call `Inventory(probes, receptacles).plan_by_nets(board(150, 1, 1))` in a program made by `stet build`. `board` and `sample_catalog` are those of test/crowded_boards.stet, so there are 2,000 nets and 5,000 pads on a 150 mm square, and each net wants one probe. The catalog has 5,000 probes, and `kinds` part numbers of receptacle in each of the three series:

```stet
sample = sample_catalog()
probes = List.filled_by(5_000, i => Probe { ..sample.probes[i % 3 * 3], number: "P{i}", tip: TipStyle.all[i % 7] })
receptacles = List.filled_by(3 * kinds, i => Receptacle { ..sample.receptacles[i % 3], number: "R{i}", stock })
```

**Right answer.** A plan in seconds. For 2,000 nets and 5,000 pads, README.md gives about 1 second with 5,000 probes, and "up to about 6 seconds" when a part runs out partway. It only warns of minutes for a net that wants thousands of probes. A supplier can well list a receptacle in 10 or 20 kinds, with a few dozen of each.

**What it did.** The first four rows have the same 500 receptacles in each series, and each serves 1,492 nets.

| `kinds` | `stock` | Time |
|-|-|-|
| 20 | 25 | 250 s |
| 10 | 50 | 116 s |
| 5 | 100 | 58 s |
| 1 | 500 | 13 s |
| 20 | 10,000 | 1.6 s |

A like catalog with 30 kinds and 20 of each took 375 s, while planning the same pads by pads took 0.8 s. The sample catalog, with a part short or sold out, took up to 9 s. Up to three of these ran at once, on four cores.

### For the owner to decide
README.md or NOTES.md names each of these gaps. I saw each one, and it could hurt a user.
1. **Spares go missing with no warning.** `sample_inventory(10).plan(pads, 50)`, for ten gold pads 10 mm apart, orders 10 P100-dome and no spares, where the ticket's rule gives 15. Only a comparison with the stock shows it. This is NOTES.md's open question.
2. **A Retry-After is lost if the response's body breaks off.** After a 429 with `Retry-After: 10` and a body that was 5 bytes short, the next request came in 1 s. A supplier may block a client for that.
3. **Pads are `out_of_stock` though the stock could serve them all.** Take P50-dome, two R50 and plenty of a 1.7 mm receptacle of that series, and plan pads at 20, 30, 0 and 1.27 mm. The two lone pads take both R50s, and the close pair gets nothing.
4. **A net stays short though moving probes would serve it.** With R50 sold out, net A has priority and pads at 0 and 10, and net B has one at 1.27. B gets `out_of_stock`, though there are parts for both if A takes its other pad. A net also stays short if two probes would have to move.
5. **Two tips can touch.** Two 2 mm pads at a pitch of 1.27 mm both get 1.5 mm tips, with no warning, if the catalog lists such a probe.
6. **Two `Pace`s exceed the rate.** Two reads in a row, each with its own `stated_rate(5, 1s)`, sent 8 queries in a second. A tool that's run once for each board, from a script, would do the same.
7. **One odd part makes the whole catalog unreadable,** as with a size of 0.03937 or a stock of -1. The error does name the field.

### What else was tried
- **Plans by nets:** 240,000 random crowded boards of up to 18 nets, with ample, scarce and odd catalogs and random spares. None panicked, differed from the project's slow model, or cost a net a probe for nets of lower priority.
- **Edges:** each series' least pitch and 0.0001 mm less, the largest coordinates, sizes, stock, `wanted` and `Limits`, and the lowest priority.
- **Spares:** every percentage for 1, 99, 100, 101 and 300 pads, -1 and 101 at run time, and a sold-out probe. Programs that pass or store `Inventory.plan` or `Inventory.plan_by_nets` as a function build as they did before spares.
- **A real HTTP server:** some 55 cases of odd cursors, numbers, statuses and Retry-Afters, pages that are cut short or doubled, and dropped connections. Each gave the whole list or an error, except that a misspelled `next` is taken for the last page. Six readers at once stayed within the rate.
- **What's called proved:** a copy that drops the catalog's wait when a read is canceled in mid-query still passed `stet prove` and the tests in catalog.tests. The program as committed keeps that wait.

## 2027-01-07, second review, at 59d6a6f
Two more bugs of speed in planning by nets, in which no receptacle runs out. No wrong plan, bill or read was found. The code is as the first review saw it, so its bug is still open too.

Both use the first review's call, `Inventory(probes, receptacles).plan_by_nets(board(150, 1, 1))`, in a program made by `stet build`. Here there are 10,000 of every receptacle, and no plan uses more than 871 of one.

```stet
sample = sample_catalog()
probes = List.filled_by(count, i => Probe { ..sample.probes[i % 3 * 3], number: "P{i}", tip: TipStyle.all[i % 7], stock })
receptacles = List.filled_by(3 * kinds, i => Receptacle { ..sample.receptacles[i % 3], number: "R{i}" })
```

Three ran at once, on four cores. An earlier run of like catalogs took 130 to 134 s for the rows of 178 and 194 s.

### Bug 1: planning by nets takes minutes when the probes run out
**Input.** A supplier with about 2,000 probes in all, a few of each part number, and plenty of receptacles.

**Right answer.** A plan in seconds. README.md gives "up to about 6 seconds" for this size of board when a part runs out partway.

**What it did.** Each row but the last serves about 1,715 nets. Planning the same pads by pads took at most 0.3 s, in each row that finished.

| `count` | `stock` | `kinds` | Time |
|-|-|-|-|
| 1,000 | 2 | 50 | stopped at 400 s |
| 1,000 | 2 | 20 | 178 s |
| 1,000 | 2 | 10 | 86 s |
| 400 | 5 | 20 | 68 s |
| 200 | 10 | 20 | 34 s |
| 1,000 | 2 | 1 | 12 s |
| 1,000 | 10,000 | 20 | 0.6 s |

### Bug 2: planning by nets takes minutes from a large catalog, though nothing runs out
**Input.** `stock` is 10,000, and each series has 100 or more kinds of receptacle. Only a large supplier would list that many.

**Right answer.** A plan in seconds. With plenty of stock, README.md gives about 1 second for this board and 5,000 probes, and doesn't say that the number of receptacles matters. Every row serves 1,950 nets, with just three kinds of receptacle.

**What it did.**

| `count` | `kinds` | By nets | Peak memory | By pads |
|-|-|-|-|-|
| 5,000 | 1,000 | 194 s | 611 MB | 1.8 s |
| 20,000 | 100 | 82 s | 259 MB | 4.4 s |
| 5,000 | 300 | 56 s | 197 MB | 1.0 s |
| 5,000 | 100 | 13 s | 77 MB | 1.0 s |
| 5,000 | 1 | 1.0 s | 14 MB | 0.9 s |

### For the owner to decide
README.md or NOTES.md names each of these gaps too, and the first review doesn't list them. I saw each one.
1. **A part that's listed twice loses its first listing, with no warning.** List the sample's R50 again for a series "50L", and a lone 0.5 mm gold pad gets `no_receptacle`. List it again with a stock of 0, as a second warehouse might, and the pad gets `out_of_stock`, though 10,000 were listed.
2. **By pads, a pad that can't be probed costs its neighbor a probe.** With the sample catalog, a 0.3 mm gold pad is `pad_too_small`, and a 1 mm pad that's 1 mm from it is `too_close` to it. So neither is probed, though the larger could be.
3. **One wrong Retry-After stops every read until there's a new `Pace`.** After a wait of 1,799,000,000 s, as from a supplier that sends a Unix time, a read still failed as `throttled` a simulated year later.
4. **Two plans can order more than is in stock.** With `sample_inventory(10)`, two plans of ten gold pads, as for a board's two sides, each order all 10 P100-dome and all 10 R100.

On the first review's second gap, NOTES.md says that Stet's client doesn't pass on a Retry-After when the body breaks off. `stet doc Request.truncate_body` says that it can. I didn't try that.

### What else was tried
- **A user's project:** README.md's four Stet examples, as written, in a new project that adds the package. They build and pass, and the release plans from the demo's catalog.
- **Connections that are kept alive,** and then closed, reset or answered with a 408. The client never sent a query again by itself, and the server never got more than the rate.
- **32 more HTTP cases:** chunks, a trailer, a 103, gzip, a byte order mark, Latin-1, doubled and nested keys, deep nesting, odd numbers, an extra response and a base path. Each gave the right plan or an error, except that a next page that's only named in a `Link` header is missed. That isn't README.md's API.
- **Larger random boards by nets:** 1,500 boards of 30 to 149 nets, with ample, scarce and odd catalogs. None panicked. Turning a board and moving it 99 m, rescaling its priorities, and reversing the catalog and listing its probes twice changed no choice or reason. With the sample catalog, planning the probed pads by pads gave the same bill.
- **Many ties:** 5,000 pads on grids of 0.8, 1 and 1.27 mm, with one of the sample's parts short or sold out. The slowest took 5.9 s, as README.md says.
- **The rate, against the fakes:** 400 readers at once at three rates, a fifth of them with a 3 s deadline. All the others got the whole catalog. The least and greatest rates, the largest `Limits` and a fake of 40,000 probes also work.
