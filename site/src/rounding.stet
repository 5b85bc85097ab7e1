// Rounds ranges outward for a report. It only widens what's written, and changes no date.
import ./calendar { Notation }
import ./calibration { Dating, Outcome }
import ./curve { Curve }
import ./linking { Finding, Findings }
import ./meaning
import ./ranges { Level, Range }
import ./sample { Sample }
import ./timber { Timber }

pub table Rounding | label: Str | step: Int {
  exact            | "Exact"    | 1
  five             | "5"        | 5
  ten              | "10"       | 10
}

// Which years are round depends on how they're written.
pub data Scale { notation: Notation, rounding: Rounding }

fn Scale.is_round(self, year: Int) -> Bool {
  claim result == meaning.is_round(self, year)

  if @notation == :before_present { return year % @rounding.step == 0 }
  match calendar.era_of(year) {
    :bc(number) | :ad(number) => number == 1 or number % @rounding.step == 0
  }
}

// Of a range that has been rounded, this says whether an end had to stay as it was.
pub fn Scale.leaves_exact(self, range: Range) -> Bool {
  claim result
    == not (meaning.is_round(self, range.oldest) and meaning.is_round(self, range.youngest))

  not @is_round(range.oldest) or not @is_round(range.youngest)
}

// The ranges of a sample's date alone, from youngest to oldest.
pub fn Scale.alone(self, finding: Finding, curve: Curve) -> List<Range> {
  claim meaning.is_fair(self, finding.alone, result)
    and meaning.moves_within(curve, finding.alone, result, 0)

  :dated(dating) = finding.alone else return []
  @widen(dating, [0], curve)
}

// The ranges of a timber's outermost ring.
pub fn Scale.outermost(self, findings: Findings, timber: Timber, curve: Curve) -> List<Range> {
  claim if findings.outermost_ring(timber) is some(outer) { meaning.is_fair(self, outer, result) }
  claim every it in findings.samples {
    if it.sample.is_in(timber) and findings.outermost_ring(timber) is some(outer) {
      meaning.moves_within(curve, outer, result, it.sample.ring)
    }
  }

  some(:dated(dating)) = findings.outermost_ring(timber) else return []
  rings = findings.samples.filter(it => it.sample.is_in(timber)).map(it => Int(it.sample.ring))
  @widen(dating, rings, curve)
}

// The ranges of a sample's date. A timber is rounded once and then moved, just as it's dated.
pub fn Scale.outcome(self, findings: Findings, finding: Finding, curve: Curve) -> List<Range> {
  // Both ends of a linked sample's ranges are just its ring count older than the outermost ring's.
  claim if finding.sample.is_linked {
    outer = @outermost(findings, finding.sample.timber, curve)
    result.size == outer.size and every k, range in result {
      range.oldest - outer[k].oldest == finding.sample.ring
        and range.youngest - outer[k].youngest == finding.sample.ring
    }
  }

  claim if meaning.belongs(finding, findings) { meaning.is_fair(self, finding.outcome, result) }
  claim if meaning.belongs(finding, findings) {
    meaning.moves_within(curve, finding.outcome, result, 0)
  }

  sample = finding.sample
  if not sample.is_linked { return @alone(finding, curve) }
  @outermost(findings, sample.timber, curve)
    .map(it => Range { ..it, youngest: it.youngest + sample.ring, oldest: it.oldest + sample.ring })
}

// `rings` says how many years older than this date each of its samples is.
fn Scale.widen(self, dating: Dating, rings: [Int], curve: Curve) -> List<Range> {
  claim meaning.is_widened(self, dating.ranges, result) and meaning.are_apart(result)
  claim every ring in rings { meaning.moves_within(curve, :dated(dating), result, ring) }

  // Each end is where it was, or where `end` puts it. It's only held back from there if the next
  // range would touch.
  claim every k, range in result {
    wanted = @end(dating.ranges[k].oldest, :older, rings, curve)
    is_held = k + 1 < result.size
      and wanted + 1 >= @end(dating.ranges[k + 1].youngest, :younger, rings, curve)
    range.oldest == if is_held { dating.ranges[k].oldest } else { wanted }
  }

  claim every k, range in result {
    wanted = @end(dating.ranges[k].youngest, :younger, rings, curve)
    is_held = k > 0 and wanted - 1 <= @end(dating.ranges[k - 1].oldest, :older, rings, curve)
    range.youngest == if is_held { dating.ranges[k].youngest } else { wanted }
  }

  exact = dating.ranges
  wide = exact.map(it => Range {
    ..it,
    youngest: @end(it.youngest, :younger, rings, curve),
    oldest: @end(it.oldest, :older, rings, curve),
  })

  // Ranges that would touch keep the two ends that face each other.
  List.filled_by(exact.size, k => Range {
    ..exact[k],
    youngest: if k > 0 and touch(wide[k - 1], wide[k]) {
      exact[k].youngest
    } else {
      wide[k].youngest
    },
    oldest: if k + 1 < exact.size and touch(wide[k], wide[k + 1]) {
      exact[k].oldest
    } else {
      wide[k].oldest
    },
  })
}

fn touch(younger: Range, older: Range) -> Bool { younger.oldest + 1 >= older.youngest }

type Direction = older | younger

// An end only moves if that rounds every sample's end too, and keeps them all on the curve.
fn Scale.end(self, year: Int, direction: Direction, rings: [Int], curve: Curve) -> Int {
  spec wanted = @next(year, direction)
  spec suits_all = every ring in rings {
    meaning.is_first_round(self, year + ring, wanted + ring)
      and curve.youngest <= wanted + ring <= curve.oldest()
  }

  claim if result != year { result == wanted and suits_all }
  claim if suits_all { result == wanted }

  rounded = @next(year, direction)
  can_move =
    rings.all(ring => @next(year + ring, direction) == rounded + ring and curve.has(rounded + ring))
  if can_move { rounded } else { year }
}

// The first round year in that direction, which may be this one.
fn Scale.next(self, year: Int, direction: Direction) -> Int {
  claim meaning.is_first_round(self, year, result)
  claim 0
    <= (if direction == :older { result - year } else { year - result })
    < meaning.step_of(self)

  for distance in 0..@rounding.step {
    tried = if direction == :older { year + distance } else { year - distance }
    if @is_round(tried) { return tried }
  }

  panic("no year in a whole step is round")
}

// The page's own findings meet the conditions above, so every sample's date is rounded fairly, and
// none is given a year that the curve says nothing about.
pub proof fn rounds_every_sample(scale: Scale, curve: Curve, samples: [Sample], level: Level) {
  claim if linking.date_all(curve, samples, level) returns findings {
    every finding in findings.samples {
      if scale.alone(finding, curve) returns rounded { meaning.is_on(curve, rounded, 0) }
    }
  }

  claim if linking.date_all(curve, samples, level) returns findings {
    every finding in findings.samples {
      if scale.outcome(findings, finding, curve) returns rounded {
        meaning.is_fair(scale, finding.outcome, rounded) and meaning.is_on(curve, rounded, 0)
      }
    }
  }
}
