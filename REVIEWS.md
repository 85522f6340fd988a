# Reviews

## 2027-01-07, at bfc73de
One bug, of speed. No wrong plan, bill or read was found.

### Bug: planning by nets takes minutes when a large catalog's receptacles run out
**Input.** Call `Inventory(probes, receptacles).plan_by_nets(board(150, 1, 1))` in a program made by `stet build`. `board` and `sample_catalog` are those of test/crowded_boards.stet, so there are 2,000 nets and 5,000 pads on a 150 mm square, and each net wants one probe. The catalog has 5,000 probes, and `kinds` part numbers of receptacle in each of the three series:

```stet
sample = sample_catalog()
probes = List.filled_by(5_000, i => Probe { ..sample.probes[i % 3 * 3], number: "P{i}", tip: TipStyle.all[i % 7] })
receptacles = List.filled_by(3 * kinds, i => Receptacle { ..sample.receptacles[i % 3], number: "R{i}", stock })
```

**Right answer.** A plan in seconds. For 2,000 nets and 5,000 pads, README.md gives about 1 second with 5,000 probes, and "up to about 6 seconds" when a part runs out partway. It only warns of minutes for a net that wants thousands of probes. A supplier can well list a receptacle in 10 or 20 kinds, with a few dozen of each.

**What it did.** The first four rows have the same 500 receptacles in each series, and each serves 1,492 nets.

| `kinds` | `stock` | Time |
|-|-|-|
| 20 | 25 | 250 s |
| 10 | 50 | 116 s |
| 5 | 100 | 58 s |
| 1 | 500 | 13 s |
| 20 | 10,000 | 1.6 s |

A like catalog with 30 kinds and 20 of each took 375 s, while planning the same pads by pads took 0.8 s. The sample catalog, with a part short or sold out, took up to 9 s. Up to three of these ran at once, on four cores.

### For the owner to decide
README.md or NOTES.md names each of these gaps. I saw each one, and it could hurt a user.
1. **Spares go missing with no warning.** `sample_inventory(10).plan(pads, 50)`, for ten gold pads 10 mm apart, orders 10 P100-dome and no spares, where the ticket's rule gives 15. Only a comparison with the stock shows it. This is NOTES.md's open question.
2. **A Retry-After is lost if the response's body breaks off.** After a 429 with `Retry-After: 10` and a body that was 5 bytes short, the next request came in 1 s. A supplier may block a client for that.
3. **Pads are `out_of_stock` though the stock could serve them all.** Take P50-dome, two R50 and plenty of a 1.7 mm receptacle of that series, and plan pads at 20, 30, 0 and 1.27 mm. The two lone pads take both R50s, and the close pair gets nothing.
4. **A net stays short though moving probes would serve it.** With R50 sold out, net A has priority and pads at 0 and 10, and net B has one at 1.27. B gets `out_of_stock`, though there are parts for both if A takes its other pad. A net also stays short if two probes would have to move.
5. **Two tips can touch.** Two 2 mm pads at a pitch of 1.27 mm both get 1.5 mm tips, with no warning, if the catalog lists such a probe.
6. **Two `Pace`s exceed the rate.** Two reads in a row, each with its own `stated_rate(5, 1s)`, sent 8 queries in a second. A tool that's run once for each board, from a script, would do the same.
7. **One odd part makes the whole catalog unreadable,** as with a size of 0.03937 or a stock of -1. The error does name the field.

### What else was tried
- **Plans by nets:** 240,000 random crowded boards of up to 18 nets, with ample, scarce and odd catalogs and random spares. None panicked, differed from the project's slow model, or cost a net a probe for nets of lower priority.
- **Edges:** each series' least pitch and 0.0001 mm less, the largest coordinates, sizes, stock, `wanted` and `Limits`, and the lowest priority.
- **Spares:** every percentage for 1, 99, 100, 101 and 300 pads, -1 and 101 at run time, and a sold-out probe. Programs that pass or store `Inventory.plan` or `Inventory.plan_by_nets` as a function build as they did before spares.
- **A real HTTP server:** some 55 cases of odd cursors, numbers, statuses and Retry-Afters, pages that are cut short or doubled, and dropped connections. Each gave the whole list or an error, except that a misspelled `next` is taken for the last page. Six readers at once stayed within the rate.
- **What's called proved:** a copy that drops the catalog's wait when a read is canceled in mid-query still passed `stet prove` and the tests in catalog.tests. The program as committed keeps that wait.
