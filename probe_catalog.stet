// Picks a spring probe and a receptacle for each test pad of a bed-of-nails fixture, from a
// supplier's catalog.

pub module

import backoff
import grants
import json { Json }
import rate_limit { micros_of }
import tasks
import time
import web

part pads
part parts
part choosing
part planning
part shelf
part spacing
part sharing
part picking
part nets
part net_reasons
part spares
part common_rules
part pad_rules
part net_rules
part pacing
part catalog
part querying
part http_catalog

must only panic explicitly

// Nothing in the package reaches the supplier but through the two functions that wait for a turn,
// and only they take turns. This also covers a function that's added later.
claim never uses Catalog except [ask_for_probes, ask_for_receptacles]
claim never uses grants.Site except [HttpCatalog.probes, HttpCatalog.receptacles]
claim never uses Pace.join except [ask_for_probes, ask_for_receptacles]
claim never uses Pace.begin except [ask_for_probes, ask_for_receptacles]
claim never uses Pace.end except [ask_for_probes, ask_for_receptacles]

// Reads the catalog, and chooses parts for the pads on one side of a board.
pub fn plan_fixture(
  pads: [Pad],
  limits: Limits = Limits {},
  spare_percent: SparePercent = 0,
) -> Plan fails CatalogError uses Catalog, Pace, Clock, tasks {
  // It reads the catalog once, under the caller's limits, and fails only as that does.
  claim read_inventory.calls.size == 1
  claim before read_inventory(given) { given == limits }
  claim if fails CatalogError(problem) { read_inventory failed problem }

  // The turns come from the caller's Pace, and not from one that the package provides itself.
  claim never uses Pace except [read_inventory]
  claim before Catalog.probes(_) { last Pace.begin returned :allowed }
  claim before Catalog.receptacles(_) { last Pace.begin returned :allowed }

  // It plans all of the pads from what it read, so each claim of `Inventory.plan` holds of it.
  claim if succeeds {
    last read_inventory returned inventory
      and identical(result, inventory.plan(pads, spare_percent))
  }

  // The spec's rules for a plan, as its caller sees them.
  claim if succeeds {
    every a in result.chosen {
      every b in result.chosen {
        a.index == b.index or not overlap(a.receptacle, a.pad, b.receptacle, b.pad)
      }
    }
  }

  claim if succeeds {
    every choice in result.chosen {
      pads.get(choice.index) == choice.pad and choice.probe.tip_diameter < choice.pad.diameter
    }
  }

  claim if succeeds {
    every index in 0..pads.size { answers_for(result, index) == 1 }
  }

  read_inventory(limits).plan(pads, spare_percent)
}

// Reads the catalog, and then picks pads and parts for the nets on one side of a board.
pub fn plan_fixture_by_nets(
  nets: [BoardNet],
  limits: Limits = Limits {},
  spare_percent: SparePercent = 0,
) -> NetPlan fails CatalogError uses Catalog, Pace, Clock, tasks {
  // It reads the catalog just as `plan_fixture` does.
  claim read_inventory.calls.size == 1
  claim before read_inventory(given) { given == limits }
  claim if fails CatalogError(problem) { read_inventory failed problem }

  claim never uses Pace except [read_inventory]
  claim before Catalog.probes(_) { last Pace.begin returned :allowed }
  claim before Catalog.receptacles(_) { last Pace.begin returned :allowed }

  // Each claim of `Inventory.plan_by_nets` holds of what it read.
  claim if succeeds {
    last read_inventory returned inventory
      and identical(result, inventory.plan_by_nets(nets, spare_percent))
  }

  read_inventory(limits).plan_by_nets(nets, spare_percent)
}
