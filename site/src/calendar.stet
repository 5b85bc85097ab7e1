// Every year in this program is counted in "cal BP", which is years before AD 1950, so a larger
// number is an older year. That count has no gap, whereas BC and AD have no year zero. Those are
// only used where a year is read or shown.

pub type Era = bc(Int) | ad(Int)

pub table Notation | label: Str {
  bc_ad            | "BC / AD"
  before_present   | "cal BP"
}

pub fn era_of(year: Int) -> Era {
  // There is no year zero.
  claim match result {
    :bc(number) => number >= 1 and number == year - 1949
    :ad(number) => number >= 1 and number == 1950 - year
  }

  if year >= 1950 { :bc(year - 1949) } else { :ad(1950 - year) }
}

// Reads -500 as 500 BC and 500 as AD 500.
pub fn from_signed(number: Int) -> Int? {
  claim (result is none) == (number == 0)
  claim if result is some(year) {
    era_of(year) == if number < 0 { Era.bc(-number) } else { Era.ad(number) }
  }

  if number == 0 { return none }
  if number < 0 { 1949 - number } else { 1950 - number }
}

pub fn Notation.year(self, year: Int) -> Text {
  if self == :before_present { return "{year} cal BP" }
  match era_of(year) {
    :bc(number) => "{number} BC"
    :ad(number) => "AD {number}"
  }
}

// Both ends are part of the span.
pub fn Notation.span(self, oldest: Int, youngest: Int) -> Text {
  if oldest == youngest { return @year(oldest) }
  if self == :before_present { return "{oldest}–{youngest} cal BP" }
  match (era_of(oldest), era_of(youngest)) {
    (:bc(from), :bc(to)) => "{from}–{to} BC"
    (:ad(from), :ad(to)) => "AD {from}–{to}"
    else => "{@year(oldest)}–{@year(youngest)}"
  }
}
