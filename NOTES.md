# Notes

## Open questions about the spec
- **How is the drilling clearance counted?** Here it's a ring around each receptacle, so the board between two holes is at least the sum of their clearances. If a supplier means the whole wall between two holes, this errs on the safe side.
- **Should a pad get room that its neighbor doesn't use?** Here it doesn't. A receptacle has to fit the pitch to the nearest pad, even if that pad gets a slimmer receptacle or none. So two pads that are too close are both refused, and the engineer chooses which to drop.
- **Should scarce stock be shared so as to serve the most pads?** Here each pad in turn takes its best parts. So a pad with plenty of room can take the last slim receptacle, though a wider one is in stock, and a crowded pad then gets `out_of_stock`. Giving each probe the widest receptacle that fits would mend that case, but would drill larger holes on every board. The best sharing in general needs a search.
- **Should pads that overlap each other be refused?** Here they're planned like any others, and only their receptacles are kept apart. So two 2 mm pads at a pitch of 1.27 mm can both get 1.5 mm tips, which would touch. That can't happen to pads that don't overlap.
- **Where does the catalog state its rate?** Here the caller copies it from the supplier's terms, since asking the catalog for it would already be a query.
- **Does the rate have to hold across runs of a tool?** Here each `Pace` counts from zero, so two processes, or one that's restarted at once, can together exceed it. A shared count would need a file or a service.
- **Should a very long Retry-After be obeyed?** Here it is, so one that asks for years makes every read fail as `throttled` until the program makes a new `Pace`. A cap would recover by itself, but would query sooner than the supplier asked.
- **How late can a query reach the supplier?** No client can know, once it has timed out, been canceled or lost its connection. Here it's taken to be a minute. A longer time is safer, but holds up the next query for that long when the rate has no other room.
- **What API does the supplier have?** The spec names none, so `HttpCatalog` speaks a small one of our own, which README.md gives.

## Rules that must always hold
1. No two of my receptacles overlap, counting the catalog's drilling clearance.
2. Every tip is narrower than its pad, and suits the pad's finish.
3. Each of my pads gets exactly one probe or one reason, and the reason is true.
4. Every probe goes into the receptacle that comes with it, and its barrel fits the pitch.
5. The bill of materials lists exactly the chosen parts, and never more than the supplier has.
6. The catalog is never queried faster than its stated rate.
7. A catalog that couldn't be read in full never passes for one that lacks parts.

## Other rules
- Two receptacles whose clearances just touch don't overlap.
- One plan is for one side of one board, and its pads are round. For another shape, give the largest circle that fits inside it.
- A pad's name is only a label. A pad that's listed twice is too close to itself, so both are refused.
- A length has at most four decimal places and is at most 100 m, so that distances compare exactly. A catalog with any other size, or a missing one, is refused whole.
- A probe whose tip style is unknown is never chosen. A part number that's listed twice counts as its later listing.
- Pads that the fewest probes would do for get their parts first, and equal ones go in the order given.
- After the barrel and the tip's style, ties go to the wider tip and then the first part number. The probe gets the slimmest receptacle that's left for it.
- Planning reserves and orders nothing, so two plans may count on the same stock.
- A query counts against the rate from when it's sent until one period after it ends. One that got no answer ends a minute after it's given up on, since it may still be on its way. At a rate above 64 queries, an answered one may count longer by a 64th of the period and 1 ms. Other processes' queries aren't counted.
- Readers that share a `Pace` get turns in the order that they asked, and go to the end of the line for each page or try.
- A query has 30 s. After one that's throttled or fails, all readers wait 1 s, doubling up to 30 s, or as long as the catalog asks if that's longer. By default, a page gets 5 tries, a try waits up to 5 minutes for its turn, and each list may have 10,000 pages.
- A read that gives up reports what its last try at that page met, or `throttled` if it got no turn for a first try.
- Over HTTP, a 408, a 429, a 5xx and a failed connection are tried again. Any other status but 200 is a refusal. A 408 or a 5xx with a Retry-After counts as throttling, and a date there is measured from the response's Date header, if it has one.
- An error's status counts even if its body is damaged, but its Retry-After is then lost, since Stet's client doesn't pass it on. A page that has no length and isn't JSON counts as a failed connection.
