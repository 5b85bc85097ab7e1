// Dates a set of samples. Those that are linked in one timber have a single unknown between them,
// which is the year of its outermost ring. That is dated once, and each sample's answer is the same
// answer moved by its ring count, so no rounding can ever change their spacing.
import ./calibration { Dating, Marks, Outcome, Reading }
import ./curve { Curve }
import ./meaning
import ./ranges { Level }
import ./sample { Letter, Ring, Sample }
import ./timber { Timber }

// `alone` is what the sample would give if it weren't linked.
pub data Finding { sample: Sample, alone: Outcome, outcome: Outcome }

pub data Findings { samples: List<Finding>, outermost_rings: List<Outcome?> }
  where outermost_rings.size == Timber.all.size

// This is none if no sample is linked in that timber.
pub fn Findings.outermost_ring(self, timber: Timber) -> read Outcome? {
  if @outermost_rings[Int(timber)] is some(outcome) { outcome } else { none }
}

pub fn Findings.of_sample(self, letter: Letter) -> read Finding {
  @samples.first_where(it => it.sample.letter == letter) else panic("no such sample")
}

// Whether a date rests on several samples. `timber` is the one that the date belongs to, which is
// none for a sample that isn't linked.
pub fn Findings.has_partners(self, timber: Timber?) -> Bool {
  timber is some(own) and @samples.count(it => it.sample.is_in(own)) > 1
}

pub fn date_all(curve: Curve, samples: [Sample], level: Level) -> Findings {
  claim result.samples.size == samples.size
  claim every i, finding in result.samples { finding.sample == samples[i] }

  // A sample alone is dated by its own measurement.
  claim every finding in result.samples {
    identical(finding.alone, calibration.date(curve, [meaning.measured(finding.sample, 0)], level))
  }

  // An outermost ring is dated by every sample that is linked in its timber, and by no other.
  claim every timber: Timber {
    meaning.is_timbers_date(result.outermost_rings[Int(timber)], curve, samples, timber, level)
  }

  // It's marked as cut off just when its own years are, or one of those samples is marked alone.
  claim every timber: Timber {
    has_cut_off_sample = any finding in result.samples {
      finding.sample.is_linked
        and finding.sample.timber == timber
        and meaning.is_marked_cut_off(finding.alone)
    }

    own = meaning.readings_in(timber, samples)
    if result.outermost_ring(timber) is some(:dated(outer)) {
      outer.marks.is_cut_off == (has_cut_off_sample or meaning.is_cut_off(outer, curve, own))
    }
  }

  // No sample is ever given a year that the curve says nothing about.
  claim every finding in result.samples {
    meaning.is_on(curve, meaning.ranges_of(finding.alone), 0)
      and meaning.is_on(curve, meaning.ranges_of(finding.outcome), 0)
  }

  // The curve's end is never passed off as a limit of a sample's date.
  claim every finding in result.samples {
    meaning.is_marked_at_ends(curve, finding.alone, 0)
      and meaning.is_marked_at_ends(curve, finding.outcome, 0)
  }

  // Linking never hides that a sample is cut off. If its timber has a date, that's marked too.
  claim every finding in result.samples {
    if finding.sample.is_linked
        and meaning.is_marked_cut_off(finding.alone)
        and result.outermost_ring(finding.sample.timber) is some(:dated(outer)) {
      outer.marks.is_cut_off
    }
  }

  // An outermost ring and its timber's samples are marked just when that ring has a year later than
  // AD 1950. No other date is ever marked.
  claim every timber: Timber {
    if result.outermost_ring(timber) is some(outer) {
      meaning.is_marked_late(outer) == meaning.passes_1950(outer)
    }
  }

  claim every finding in result.samples {
    is_late =
      result.outermost_ring(finding.sample.timber) is some(outer) and meaning.passes_1950(outer)
    meaning.is_marked_late(finding.outcome) == (finding.sample.is_linked and is_late)
      and not meaning.is_marked_late(finding.alone)
  }

  // Every set of ranges is chosen at the level that was asked for, or is a moved copy of one that
  // is.
  claim every finding in result.samples { meaning.is_chosen_at(finding.alone, level) }
  claim every timber: Timber {
    if result.outermost_ring(timber) is some(outer) { meaning.is_chosen_at(outer, level) }
  }

  // Any two samples in one timber are exactly as many years apart as they are rings apart.
  claim every a in result.samples {
    every b in result.samples {
      if a.sample.is_linked and b.sample.is_linked and a.sample.timber == b.sample.timber {
        meaning.is_older_by(a.outcome, b.outcome, a.sample.ring - b.sample.ring)
      }
    }
  }

  // The same goes for the outermost ring, and linking never touches a sample that isn't linked.
  claim every finding in result.samples {
    if finding.sample.is_linked {
      result.outermost_ring(finding.sample.timber) is some(outer)
        and meaning.is_older_by(finding.outcome, outer, finding.sample.ring)
    } else {
      identical(finding.outcome, finding.alone)
    }
  }

  dates_alone = samples.map(sample => calibration.date(curve, [reading_of(sample)], level))
  outermost_rings =
    Timber.all.map(timber => date_timber(curve, samples, dates_alone, timber, level))
  findings = List.filled_by(samples.size, i => {
    (sample, alone) = (samples[i], dates_alone[i])
    outcome = if sample.is_linked and outermost_rings[Int(sample.timber)] is some(outer) {
      outer.older_by(sample.ring)
    } else {
      alone
    }

    Finding { sample, alone, outcome }
  })

  Findings { samples: findings, outermost_rings }
}

// `dates_alone` has each sample's date alone.
fn date_timber(
  curve: Curve,
  samples: [Sample],
  dates_alone: [Outcome],
  timber: Timber,
  level: Level,
) -> Outcome? {
  require dates_alone.size == samples.size
  claim meaning.is_timbers_date(result, curve, samples, timber, level)
  claim if result is some(outer) { meaning.is_chosen_at(outer, level) }
  claim if result is some(:dated(outer)) {
    has_cut_off_sample = any i, sample in samples {
      sample.is_in(timber) and meaning.is_marked_cut_off(dates_alone[i])
    }

    own = meaning.readings_in(timber, samples)
    outer.marks.is_cut_off == (has_cut_off_sample or meaning.is_cut_off(outer, curve, own))
  }

  claim if result is some(outer) { meaning.is_marked_late(outer) == meaning.passes_1950(outer) }
  claim every sample in samples {
    if sample.is_in(timber) {
      result is some(outer)
        and meaning.is_on(curve, meaning.ranges_of(outer), sample.ring)
        and meaning.is_marked_at_ends(curve, outer, sample.ring)
    }
  }

  linked = samples.filter(it => it.is_in(timber)).map(it => reading_of(it, ring: it.ring))
  if linked.is_empty() { return none }
  prove identical(linked[..], meaning.readings_in(timber, samples))
  var outcome = calibration.date(curve, linked, level)
  if edit outcome is :dated(outer) {
    outer.marks = timber_marks(outer, samples, dates_alone, timber)
  }

  outcome
}

// A timber keeps the marks of its outermost ring's date, and may have two more.
fn timber_marks(outer: Dating, samples: [Sample], dates_alone: [Outcome], timber: Timber) -> Marks {
  require dates_alone.size == samples.size

  // Years that put a sample beyond the curve are never tried, so such a timber may lack a whole
  // range even if its own years end well inside the curve.
  has_cut_off_sample = any i, sample in samples {
    sample.is_in(timber) and dates_alone[i] is :dated(alone) and alone.marks.is_cut_off
  }

  Marks {
    ..outer.marks,
    is_cut_off: outer.marks.is_cut_off or has_cut_off_sample,
    is_felled_late: outer.ranges.any(range => range.youngest < 0),
  }
}

fn reading_of(sample: Sample, ring: Ring = 0) -> Reading {
  Reading { age: F64(sample.age), error: F64(sample.error), ring }
}
