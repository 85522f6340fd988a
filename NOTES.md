# Notes

## Open questions about the spec
- **How is the drilling clearance counted?** Here it's a ring around each receptacle, so the board between two holes is at least the sum of their clearances. If a supplier means the whole wall between two holes, this errs on the safe side.
- **Should a pad get room that its neighbor doesn't use?** Here it doesn't. A receptacle has to fit the pitch to the nearest pad, even if that pad gets a slimmer receptacle or none. So two pads that are too close are both refused, and the engineer chooses which to drop.
- **Where does the catalog state its rate?** Here the caller copies it from the supplier's terms, since asking the catalog for it would already be a query.

## Rules that must always hold
1. No two of my receptacles overlap, counting the catalog's drilling clearance.
2. Every tip is narrower than its pad, and suits the pad's finish.
3. Each of my pads gets exactly one probe or one reason, and the reason is true.
4. Every probe goes into the receptacle that comes with it.
5. The bill of materials lists exactly the chosen parts, and never more than the supplier has.
6. The catalog is never queried faster than its stated rate.
7. A catalog that couldn't be read in full never passes for one that lacks parts.
