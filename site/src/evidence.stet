// What one pinned timber shows, with nothing of its true history.
import ./clues { Toolmarks }
import ./rings { Year }
import ./timber { Timber, least_sapwood, most_sapwood }
import ./years { Years }

// `cut` is the timber's span: the years at whose end it could have been cut.
pub data Evidence { cut: Years, has_mortise: Bool = false }

// How a timber's rings end.
pub type Edge = bark | sapwood(Size) | heartwood

pub fn edge(timber: Timber) -> Edge {
  if timber.has_bark() { return :bark }
  if timber.sapwood is some(left) and left > 0 { :sapwood(left) } else { :heartwood }
}

// Whether a timber that looks like this could have been cut at the end of that year.
spec fn could_be_cut(last_ring: Year, ending: Edge, marks: Toolmarks, year: Int) -> Bool {
  lost = year - last_ring
  fits_rings = match ending {
    :bark => lost == 0
    :sapwood(left) => lost >= 1 and 9 <= left + lost <= 41
    :heartwood => lost >= 9
  }

  fits_rings and match marks {
    :axe => year < 1790
    :pit_saw => 1790 <= year <= 1879
    :mill_saw => 1880 <= year <= 2025
  }
}

pub fn Evidence.of(timber: Timber) -> Evidence {
  // The span has every year that the last ring, the sapwood and the toolmarks allow, and no other.
  claim every year: Int {
    result.cut.has(year)
      == could_be_cut(timber.last_year, edge(timber), clues.toolmarks(timber.cut), year)
  }

  // It never leaves out the truth.
  claim result.cut.first <= timber.cut <= result.cut.last
  claim result.has_mortise == (timber.installed > timber.cut + 1)

  (ring, marks) = (timber.last_year, clues.toolmarks(timber.cut))
  by_rings = match edge(timber) {
    :bark => Years.only(ring)
    :sapwood(left) => Years {
      first: ring + max(1, least_sapwood - left),
      last: ring + most_sapwood - left,
    }
    :heartwood => Years { first: ring + least_sapwood, last: marks.last }
  }

  Evidence {
    cut: Years { first: max(by_rings.first, marks.first), last: min(by_rings.last, marks.last) },
    has_mortise: timber.has_mortise(),
  }
}
