// What helps the visitor to find a timber's place on the chain.
import ./layout { Site }
import ./rings { Year, least_overlap, present }
import ./survey { Survey }
import ./years { Years }

// How a timber was worked, which says roughly when. The search starts in the middle of that time.
pub table Toolmarks | clue: Str                                 | first: Year | last: Year | search_from: Year {
  axe               | "Hewn with an axe, so cut before 1790"    | 1           | 1789       | 1750
  pit_saw           | "Sawn by hand, so cut from 1790 to 1879"  | 1790        | 1879       | 1835
  mill_saw          | "Sawn at a mill, so cut in 1880 or later" | 1880        | 2025       | 1945
}

pub fn toolmarks(cut: Year) -> Toolmarks {
  if cut < 1790 { return :axe }
  if cut < 1880 { :pit_saw } else { :mill_saw }
}

// The year nearest to `wanted` at which a timber still overlaps the chain enough to be compared.
pub fn within_chain(survey: Survey, wanted: Int) -> Year {
  Year(wanted.clamp(max(1, min(present, present - survey.chain.size + least_overlap)), present))
}

// Sliding can always get a timber to its true year, once the chain has reached it.
pub proof fn true_year_is_within_chain(survey: Survey, site: Site) {
  spec true_year = survey.house.timber(site).last_year
  claim if survey.is_ready(site) { within_chain(survey, true_year) == true_year }
}

// Nor can sliding take it to where so few rings overlap that they might agree by luck.
pub proof fn sliding_keeps_the_overlap(survey: Survey, site: Site, wanted: Int) {
  claim if survey.is_ready(site) { survey.fit(site, within_chain(survey, wanted)).overlap >= 40 }
}

// Where a timber lies when it's first put on the bench.
pub fn starting_year(survey: Survey, site: Site) -> Year {
  // It never starts out already solved, even once the bench has kept it within the chain.
  claim result != survey.house.timber(site).last_year and within_chain(survey, result) == result

  timber = survey.house.timber(site)
  middle = within_chain(survey, toolmarks(timber.cut).search_from)
  if middle == timber.last_year { within_chain(survey, middle + 17) } else { middle }
}

// A hint: fifteen years, one of which is the answer.
pub fn years_around(answer: Year) -> Years {
  claim result.first <= answer <= result.last and result.last - result.first == 14

  first = answer - answer % 15
  Years { first, last: first + 14 }
}

expect toolmarks(1789) == :axe and toolmarks(1790) == :pit_saw
expect toolmarks(1879) == :pit_saw and toolmarks(1880) == :mill_saw

test "a clue's words are true of every timber that has it" {
  for cut in 1..=present {
    years = if cut < 1790 {
      "before 1790"
    } else if cut <= 1879 {
      "from 1790 to 1879"
    } else {
      "in 1880 or later"
    }

    expect toolmarks(cut).clue.ends_with("so cut {years}")
  }
}
