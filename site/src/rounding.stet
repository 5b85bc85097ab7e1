// Rounds ranges outward for a report. It only widens what's written, and changes no date.
import ./calendar { Notation }
import ./calibration { Dating, Outcome }
import ./curve { Curve }
import ./linking { Finding, Findings }
import ./ranges { Range }
import ./timber { Timber }

pub table Rounding | label: Str | step: Int {
  exact            | "Exact"    | 1
  five             | "5"        | 5
  ten              | "10"       | 10
}

// Which years are round depends on how they're written.
pub data Scale { notation: Notation, rounding: Rounding }

fn Scale.is_round(self, year: Int) -> Bool {
  if @notation == :before_present { return year % @rounding.step == 0 }
  match calendar.era_of(year) {
    :bc(number) | :ad(number) => number == 1 or number % @rounding.step == 0
  }
}

// Of a range that has been rounded, this says whether an end had to stay as it was.
pub fn Scale.leaves_exact(self, range: Range) -> Bool {
  not @is_round(range.oldest) or not @is_round(range.youngest)
}

// The ranges of a sample's date alone, from youngest to oldest.
pub fn Scale.alone(self, finding: Finding, curve: Curve) -> List<Range> {
  :dated(dating) = finding.alone else return []
  @widen(dating, [0], curve)
}

// The ranges of a timber's outermost ring.
pub fn Scale.outermost(self, findings: Findings, timber: Timber, curve: Curve) -> List<Range> {
  some(:dated(dating)) = findings.outermost_ring(timber) else return []
  rings = findings.samples.filter(it => it.sample.is_in(timber)).map(it => Int(it.sample.ring))
  @widen(dating, rings, curve)
}

// The ranges of a sample's date. A timber is rounded once and then moved, just as it's dated.
pub fn Scale.outcome(self, findings: Findings, finding: Finding, curve: Curve) -> List<Range> {
  sample = finding.sample
  if not sample.is_linked { return @alone(finding, curve) }
  @outermost(findings, sample.timber, curve)
    .map(it => Range { ..it, youngest: it.youngest + sample.ring, oldest: it.oldest + sample.ring })
}

// `rings` says how many years older than this date each of its samples is.
fn Scale.widen(self, dating: Dating, rings: [Int], curve: Curve) -> List<Range> {
  exact = dating.ranges
  wide = exact.map(it => Range {
    ..it,
    youngest: @end(it.youngest, :younger, rings, curve),
    oldest: @end(it.oldest, :older, rings, curve),
  })

  // Ranges that would touch keep the two ends that face each other.
  List.filled_by(exact.size, k => Range {
    ..exact[k],
    youngest: if k > 0 and touch(wide[k - 1], wide[k]) {
      exact[k].youngest
    } else {
      wide[k].youngest
    },
    oldest: if k + 1 < exact.size and touch(wide[k], wide[k + 1]) {
      exact[k].oldest
    } else {
      wide[k].oldest
    },
  })
}

fn touch(younger: Range, older: Range) -> Bool { younger.oldest + 1 >= older.youngest }

type Direction = older | younger

// An end only moves if that rounds every sample's end too, and keeps them all on the curve.
fn Scale.end(self, year: Int, direction: Direction, rings: [Int], curve: Curve) -> Int {
  rounded = @next(year, direction)
  can_move =
    rings.all(ring => @next(year + ring, direction) == rounded + ring and curve.has(rounded + ring))
  if can_move { rounded } else { year }
}

// The first round year in that direction, which may be this one.
fn Scale.next(self, year: Int, direction: Direction) -> Int {
  for distance in 0..@rounding.step {
    tried = if direction == :older { year + distance } else { year - distance }
    if @is_round(tried) { return tried }
  }

  panic("no year in a whole step is round")
}
