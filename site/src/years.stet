// A span of years, which includes both of its ends.
pub data Years { first: Int, last: Int } where first <= last

pub fn Years.only(year: Int) -> Years { Years { first: year, last: year } }

pub fn Years.between(first: Int, last: Int) -> Years? {
  if first <= last { Years { first, last } } else { none }
}

pub fn Years.has(self, year: Int) -> Bool { @first <= year <= @last }
pub fn Years.is_exact(self) -> Bool { @first == @last }

// The shortest span that takes in both.
pub fn covering(a: Years?, b: Years?) -> Years? {
  one = a else return b
  other = b else return a
  Years { first: min(one.first, other.first), last: max(one.last, other.last) }
}

// Years that are in order, with those that follow one another joined up.
pub fn runs(all: [Int]) -> List<Years> {
  var found = List<Years>()
  for year in all {
    if found.last() is some(run) and run.last + 1 == year {
      found[found.size - 1] = Years { first: run.first, last: year }
    } else {
      found.push(Years.only(year))
    }
  }

  found
}

pub fn Years.words(self) -> Text {
  if @is_exact() { "{@first}" } else { "{@first} to {@last}" }
}

pub fn Years.brief(self) -> Text {
  if @is_exact() { "{@first}" } else { "{@first}–{@last}" }
}

// For a sentence, as in "cut in 1803".
pub fn Years.when(self) -> Text {
  if @is_exact() { "in {@first}" } else { "from {@words()}" }
}

expect Years.only(1803).when() == "in 1803" and Years.only(1803).brief() == "1803"
expect Years { first: 1795, last: 1820 }.when() == "from 1795 to 1820"

expect runs([1768, 1769, 1770, 1772, 1786, 1787]).map(run => run.brief())
  == ["1768–1770", "1772", "1786–1787"]
