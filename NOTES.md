# Notes

## Open questions about the spec
None.

## Rules that must always hold
Rules 8 and 9 are for a plan by nets, and the others are for both kinds of plan.

1. No two of my receptacles overlap, counting the catalog's drilling clearance.
2. Every tip is narrower than its pad, and suits the pad's finish.
3. Each of my pads gets exactly one probe or one reason, and the reason is true.
4. Every probe goes into the receptacle that comes with it, and its barrel fits the pitch. By nets, that's the pitch to the nearest probed pad.
5. The bill of materials lists exactly the chosen parts and the spares that the plan gives, and never more than the supplier has. A probe that's running out gets only the spares that are left, and the plan has no flag for that.
6. The catalog is never queried faster than its stated rate.
7. A catalog that couldn't be read in full never passes for one that lacks parts.
8. No net gets more probes than it wants, and none is left short while leftover parts would serve one of its pads beside the other probes as they stand.
9. A net never gets fewer probes because nets of lower priority are on the board. It gets at least what it would on a board that has none of them.
10. Asking for spares never changes which pads are probed, their parts, any reason, or the short nets.
11. A program that doesn't ask for spares builds and answers as it did before there were any. So a plan and a bill gain no fields, which would break its patterns, and planning gains no failures.
12. A wait that reaches the package from the catalog holds back every reader, whatever becomes of the one that got it.

## Other rules
- The drilling clearance is a ring around each receptacle, so the board between two holes is at least the sum of their clearances. Two receptacles whose clearances just touch don't overlap.
- A pad gets no room that its neighbor doesn't use. Its receptacle has to fit the whole pitch, even if the neighbor's is slimmer. By pads, a neighbor that gets no probe counts too, so two pads that are too close are both refused.
- Scarce stock isn't shared so as to serve the most pads. Each pad in turn takes its best parts.
- Pads that overlap each other are planned like any others, and only their receptacles are kept apart.
- One plan is for one side of one board, and its pads are round. For another shape, give the largest circle that fits inside it.
- A pad's name is only a label. A pad that's listed twice is too close to itself, so by pads both are refused, and by nets at most one is probed.
- A length has at most four decimal places and is at most 100 m, so that distances compare exactly. A catalog with any other size, or a missing one, is refused whole.
- A probe whose tip style is unknown is never chosen. A part number that's listed twice counts as its later listing.
- By pads, those that the fewest probes would do for get their parts first, and equal ones go in the order given.
- By nets, only probed pads take room. Nets go by priority, then by the fewest spare pads, and then as given. Each probe goes to the first short net that can take one, on its open pad with the widest barrel, or else by moving the one probe that's in a pad's way.
- By nets, the probed pads take their parts in the nets' order, and within a net as listed. If that would leave one without, they keep the order that they had, and the new pad goes last. A pad is only open if one of those two ways serves them all, so no probe is ever taken away.
- A net's priority may be negative, and so may its count of spare pads. A pad whose parts are all sold out isn't spare.
- By nets, a probe only moves for a pad that's too close to it by the listed parts. If only sold-out parts would fit the pad beside it, the probe stays, and the pad gets `out_of_stock`.
- Taking off just some of the nets of lower priority can give a net more probes, since one lower net's move can free a pad for it, and another can prevent that move.
- By nets, `out_of_stock` may also mean that a probed neighbor would need slimmer parts, and none are left.
- After the barrel and the tip's style, ties go to the wider tip and then the first part number. The probe gets the slimmest receptacle that's left for it.
- Spares are a whole percentage from 0 to 100, by default 0, and any other is refused before the catalog is read. Each probe's part number gets that share of the number chosen, rounded up, or all that's left of it if that's less. No other part makes up the difference, and receptacles get no spares.
- A plan's list of spares is what its bill has beyond the chosen probes, and leaves out a part number that has none.
- Planning reserves and orders nothing, so two plans may count on the same stock.
- The caller copies the catalog's rate from the supplier's terms. Each `Pace` counts from zero, so the rate isn't kept across processes or restarts.
- A Retry-After is obeyed however long it is.
- `HttpCatalog` speaks a small API of our own, which README.md gives.
- A query counts against the rate from when it's sent until one period after it ends. One that got no answer ends a minute after it's given up on, since it may still be on its way. At a rate above 64 queries, an answered one may count longer by a 64th of the period and 1 ms. Other processes' queries aren't counted.
- Readers that share a `Pace` get turns in the order that they asked, and go to the end of the line for each page or try.
- A query has 30 s. After one that's throttled or fails, all readers wait 1 s, doubling up to 30 s, or as long as the catalog asks if that's longer. By default, a page gets 5 tries, a try waits up to 5 minutes for its turn, and each list may have 10,000 pages.
- A read that gives up reports what its last try at that page met, or `throttled` if it got no turn for a first try.
- Over HTTP, a 408, a 429, a 5xx and a failed connection are tried again. Any other status but 200 is a refusal. A 408 or a 5xx with a Retry-After counts as throttling, and a date there is measured from the response's Date header, if it has one.
- An error's status counts even if its body is damaged, but its Retry-After is then lost, since a grant doesn't pass it on. A 429 whose headers are lost counts as asking for 30 s, and any other status as asking for no wait. A page that has no length and isn't JSON counts as a failed connection.
