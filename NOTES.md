# Notes

## Open questions about the spec
None.

## Rules that must always hold
Rules 8 and 9 are for a plan by nets, and the others are for both kinds of plan.

1. No two of my receptacles overlap, counting the catalog's drilling clearance.
2. Every probe fits. Its tip is narrower than its pad and suits the pad's finish, it goes into the receptacle that comes with it, and its barrel fits the pitch. By nets, that's the pitch to the nearest probed pad.
3. Each of my pads gets exactly one probe or one reason, and the reason is true.
4. The bill of materials lists exactly the chosen parts and the spares that the plan gives, and never more than the supplier has, even if that means fewer spares than I asked for.
5. Asking for spares never changes which pads are probed, their parts, any reason, or the short nets.
6. The catalog is never queried faster than its stated rate. A wait that reaches the package from the catalog holds back every reader, whatever becomes of the one that got it.
7. A catalog that couldn't be read in full never passes for one that lacks parts.
8. No net gets more probes than it wants, and none is left short while leftover parts would serve one of its pads beside the other probes as they stand.
9. A net never gets fewer probes because nets of lower priority are on the board. It gets at least what it would on a board that has none of them. Taking off just some of them can still give it more, since one lower net's move can free a pad for it, and another can prevent that move.

## Other rules
These are the rules that neither SPEC.md nor README.md gives.

- Two receptacles whose clearances just touch don't overlap.
- A pad's name is only a label. A pad that's listed twice is too close to itself, so by pads both are refused, and by nets at most one is probed.
- After the barrel and the tip's style, ties go to the wider tip and then the first part number. The probe gets the slimmest receptacle that's left for it.
- By nets, the probed pads take their parts in the nets' order, and within a net as listed. If that would leave one without, they keep the order that they had, and the new pad goes last. A pad is only open if one of those two ways serves them all, so no probe is ever taken away.
- A net's priority may be negative, and so may its count of spare pads. A pad whose parts are all sold out isn't spare.
- A probe whose tip style is unknown is never chosen. A catalog with a size that's missing or isn't a valid length is refused whole.
- A query counts against the rate from when it's sent until one period after it ends. At a rate above 64 queries, an answered one may count longer by a 64th of the period and 1 ms.
- Readers that share a `Pace` get turns in the order that they asked, and go to the end of the line for each page or try.
- A query has 30 s. After one that's throttled or fails, all readers wait 1 s, doubling up to 30 s, or as long as the catalog asks if that's longer. By default, a page gets 5 tries, a try waits up to 5 minutes for its turn, and each list may have 10,000 pages.
- A read that gives up reports what its last try at that page met, or `throttled` if it got no turn for a first try.
- Over HTTP, a 408, a 429, a 5xx and a failed connection are tried again, and any other status but 200 is a refusal. An error's status counts even if its body is damaged. A page that has no length and isn't JSON counts as a failed connection.
- A 408 or a 5xx with a Retry-After counts as throttling. A date in a Retry-After is measured from the response's Date header, if it has one.
