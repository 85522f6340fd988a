// Plans a small board's fixture from the catalog at CATALOG_URL, and prints the plan. README.md
// shows how to serve the demo catalog in this folder.

import grants
import probe_catalog { Catalog, HttpCatalog, Pace, Pad, Plan, Reason }
import settings
import web

const board: List<Pad> = [
  Pad { name: "GND", x: 0, y: 0, diameter: 1.5, finish: :hasl },
  Pad { name: "3V3", x: 2.54, y: 0, diameter: 1.5, finish: :hasl },
  Pad { name: "SWDIO", x: 10, y: 5, diameter: 0.8, finish: :enig },
  Pad { name: "SWCLK", x: 11.27, y: 5, diameter: 0.8, finish: :enig },
  Pad { name: "RESET", x: 20, y: 5, diameter: 0.3, finish: :enig },
  Pad { name: "USB+", x: 30, y: 0, diameter: 0.6, finish: :enig },
  Pad { name: "USB-", x: 30.8, y: 0, diameter: 0.6, finish: :enig },
  Pad { name: "VBAT", x: 40, y: 0, diameter: 1.5, finish: :osp },
]

fn main() {
  url = settings.url("CATALOG_URL") else "http://127.0.0.1:8000"
  supplier = web.Client { site: web.site(url) }
  rules = [
    grants.get("/probes").allow_extra([], ["cursor"]).max_calls(10_000),
    grants.get("/receptacles").allow_extra([], ["cursor"]).max_calls(10_000),
  ]

  with grants.Site = grants.allow(supplier, rules),
      Catalog = HttpCatalog {},
      Pace = probe_catalog.stated_rate(5, per: 1s) {
    print_plan(probe_catalog.plan_fixture(board))
  }
}

fn print_plan(plan: Plan) {
  for choice in plan.chosen {
    Console.print("{choice.pad.name}: {choice.probe.number} in {choice.receptacle.number}")
  }

  for refusal in plan.unserved {
    Console.print("{refusal.pad.name}: no probe, since {explain(refusal.reason)}")
  }

  print_order(plan.bill.probes)
  print_order(plan.bill.receptacles)
}

fn print_order(quantities: Map<Text, Int>) {
  for number in quantities.keys().sorted() {
    Console.print("order {quantities[number]} x {number}")
  }
}

fn explain(reason: Reason) -> Text {
  match reason {
    :no_suitable_tip => "no tip suits its finish"
    :pad_too_small(narrowest) =>
      "the narrowest tip is {narrowest.text().without_trailing_zeros()} mm"
    :no_receptacle => "no receptacle holds a probe that would do"
    :too_close(neighbor) =>
      "it's {neighbor.pitch.text().without_trailing_zeros()} mm from {board[neighbor.index].name}"
    :out_of_stock => "the parts that fit are out of stock"
  }
}
