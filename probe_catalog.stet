// Picks a spring probe and a receptacle for each test pad of a bed-of-nails fixture, from a
// supplier's catalog.

pub module

import backoff
import grants
import json { Json }
import rate_limit
import tasks
import web

part pads, parts, choosing, planning, pacing, catalog, http_catalog

must only panic explicitly

// Reads the catalog, and chooses parts for the pads on one side of a board.
pub fn plan_fixture(pads: [Pad], limits: Limits = Limits {}) -> Plan fails CatalogError
    uses Catalog, Pace, Clock, tasks {
  read_inventory(limits).plan(pads)
}
