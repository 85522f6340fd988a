// The parts that a supplier sells, and the rules for where each can be used.

part of probe_catalog

// `other` is any style that this package doesn't know, such as a cup for posts. It's never chosen.
pub type TipStyle = spear | chisel | blade | crown | serrated | dome | flat | other

pub type PartNumber = Text where not it.is_empty()
pub type Clearance = Mm where 0 <= it <= 100_000

// A probe goes into any receptacle of its own `series` that's at least as wide as its barrel.
pub data Probe {
  number: PartNumber,
  series: Text,
  tip: TipStyle,
  tip_diameter: Diameter,
  barrel_diameter: Diameter,
  stock: Size,
}

// `diameter` is the widest of the receptacle and its hole, and `clearance` is the ring around that
// which drilling needs.
pub data Receptacle {
  number: PartNumber,
  series: Text,
  diameter: Diameter,
  clearance: Clearance,
  stock: Size,
}

// The tip styles that suit a finish, best first. Solder and coatings have to be pierced, while thin
// plating mustn't be.
pub table suitable_tips(finish: Finish) -> List<TipStyle> {
  :hasl                               => [:crown, :serrated, :chisel]
  :lead_free_hasl                     => [:chisel, :blade, :crown]
  :osp or :bare_copper                => [:blade, :spear, :chisel]
  :immersion_tin or :immersion_silver => [:crown, :serrated, :dome]
  :enig or :hard_gold                 => [:dome, :flat]
}

claim every finish: Finish { suitable_tips(finish) == promised_tips(finish) }

// A gold pad is never pierced, thin plating never gets a point or an edge, and a coated, bare or
// soldered pad never gets a tip that would only rest on it.
claim every tip in suitable_tips(:enig) + suitable_tips(:hard_gold) { tip is :dome | :flat }

claim every tip in suitable_tips(:immersion_tin) + suitable_tips(:immersion_silver) {
  tip is not :spear | :chisel | :blade
}

claim every finish in [Finish.osp, :bare_copper, :hasl, :lead_free_hasl] {
  every tip in suitable_tips(finish) { tip is not :dome | :flat }
}

// The diameter of the circle that a receptacle needs to itself. It's the least pitch that it fits.
pub fn Receptacle.footprint(self) -> Mm uses nothing {
  claim result.units == span(self)

  @diameter + @clearance * 2
}

// The least room that a receptacle fits, which is the square of its footprint.
fn Receptacle.room(self) -> Room {
  claim result == square(span(self))

  pitch = @footprint().units
  pitch * pitch
}

// All that a catalog listed at one time.
pub type Inventory { pub readonly probes: List<Probe>, pub readonly receptacles: List<Receptacle> }
  // A part number means one part, so its stock can't be counted twice.
  claim every a in @probes {
    every b in @probes { a.number != b.number or a == b }
  }
  claim every a in @receptacles {
    every b in @receptacles { a.number != b.number or a == b }
  }

// If a number is listed twice, as it can be when a catalog changes between pages, the later listing
// is kept.
pub fn Inventory.new(probes: [Probe], receptacles: [Receptacle]) -> Inventory uses nothing {
  // No part is made up, and no part number is lost.
  claim every probe in result.probes { probes.has(probe) }
  claim every receptacle in result.receptacles { receptacles.has(receptacle) }

  claim every listed in probes { result.probes.any(probe => probe.number == listed.number) }
  claim every listed in receptacles {
    result.receptacles.any(receptacle => receptacle.number == listed.number)
  }

  Inventory {
    probes: Map.of(probes, probe => (probe.number, probe)).values(),
    receptacles: Map.of(receptacles, receptacle => (receptacle.number, receptacle)).values(),
  }
}
