// The sentences that describe a result.
import ./calendar { Notation }
import ./calibration { Dating, Outcome }
import ./choice { Choice }
import ./curve { Curve }
import ./linking { Finding, Findings }
import ./ranges { Level, Range }

pub fn percent(dating: Dating, weight: Int) -> Text {
  share = dating.percent_of(weight)
  if share < 0.05 { "<0.1%" } else { "{share.to_fixed(1)}%" }
}

pub fn range_count(dating: Dating) -> Text {
  dating.ranges.size.with_noun("range", "separate ranges")
}

pub fn years(count: Int) -> Text { count.with_noun("year", "years") }

// Lists the ranges from the oldest.
pub fn spans(outcome: Outcome, notation: Notation) -> Text {
  :dated(dating) = outcome else return "No date"
  span_list(dating.ranges, notation).join(", ") + marks(dating)
}

pub fn span_list(ranges: [Range], notation: Notation) -> List<Text> {
  ranges.reversed().map(it => notation.span(it.oldest, it.youngest))
}

// These follow a doubtful date's last range.
pub fn marks(dating: Dating) -> Text {
  var text = ""
  if dating.marks.is_poor_fit { text += " (poor fit)" }
  if dating.marks.is_cut_off { text += " (cut off by the curve's end)" }
  if dating.marks.is_felled_late {
    text += " (the outermost ring has years later than AD 1950: check the ring counts)"
  }

  text
}

pub fn coverage(dating: Dating) -> Text {
  covered = percent(dating, dating.ranges.sum(range => range.weight))
  "{years(dating.year_count())} in all, with {covered} of the probability."
}

// A year's own probability, and whether it's in a range.
pub fn year_chance(dating: Dating, year: Int) -> Text {
  weight = dating.odds.weights.get(year - dating.odds.youngest) else 0
  share = dating.percent_of(weight)
  chance = if share < 0.005 { "<0.01" } else { share.to_fixed(2) }
  place = if dating.ranges.any(range => range.has(year)) { "in a range" } else { "left out" }
  "{chance}%, {place}"
}

pub fn level(tenths: Level) -> Text { "{tenths / 10}.{tenths % 10}%" }

// Says why a measurement has the ranges that it does, or why it has none.
pub fn reason(finding: Finding, curve: Curve, has_partners: Bool) -> Text {
  :dated(dating) = finding.outcome else return why_sample_is_undated(finding)
  if has_partners and finding.alone is :dated(alone) { return effect_of_linking(alone, dating) }
  [range] = dating.ranges else return why_split(dating)
  rise = (curve.at(range.oldest).age - curve.at(range.youngest).age).abs()
  slope = rise / F64(range.year_count())
  if slope > 1.5 {
    "The curve is steep here, and a steep curve tightens the date. On a flatter stretch, the same measurement would match more years."
  } else if slope < 0.6 and range.year_count() > 4 * finding.sample.error {
    "The curve lingers near this measurement. Wood from any of these years would measure much the same, so the date is vaguer than the measurement."
  } else if dating.is_best_in_one_stretch() {
    "The best matches all lie in one stretch of the curve."
  } else {
    "A tie left out another stretch of the curve, which is just as probable as the last year chosen."
  }
}

fn why_split(dating: Dating) -> Text {
  stretches = dating.stretch_count()
  tied = "is just as probable as the last year chosen, but the probability was covered before its turn came."
  if stretches == 1 {
    return "A tie alone separates these ranges. Every year between them {tied}"
  }

  // Some of the years between two stretches may tie, so they aren't all called less probable.
  by_curve = "The curve matches this measurement best in {stretches} stretches, and the laboratory can't tell them apart. Less probable years lie between them, and are left out."
  if stretches == dating.ranges.size { return by_curve }
  "{by_curve} A tie alone separates some of the ranges. Every year between those {tied}"
}

fn effect_of_linking(alone: Dating, linked: Dating) -> Text {
  before = "Alone, this sample has {years(alone.year_count())} in {range_count(alone)}."
  is_shorter = linked.year_count() < alone.year_count()
  if linked.marks.is_poor_fit {
    answer = if is_shorter { "this short range" } else { "the result" }
    return "{before} Linked, it has {linked.year_count()}, but {answer} is a compromise, and isn't a better date."
  }

  verb = if is_shorter { "narrows that to" } else { "makes that" }
  "{before} Linking {verb} {linked.year_count()}, because a year now has to put every linked sample near the curve at once."
}

pub fn why_sample_is_undated(finding: Finding) -> Text {
  if finding.alone is :dated(_) { return why_linking_fails(finding.outcome) }
  "No year of this curve comes near {finding.sample.measurement()}. Check the measurement, or use a curve that reaches it."
}

const rings_outspan_curve = "The linked samples are more rings apart than this curve has years. Check the ring counts, or use a longer curve."

// This is said of a sample that has a date alone, and in the copy, of an outermost ring.
pub fn why_linking_fails(outcome: Outcome) -> Text {
  if outcome == :longer_than_curve { return rings_outspan_curve }
  "A sample that is linked to this one is off the curve. Correct that one, or unlink it."
}

// A comparison speaks of a timber as a whole, so it names the sample that is off the curve.
pub fn why_choice_is_undated(chosen: Choice, findings: Findings) -> Text {
  match chosen {
    :sample(letter) => why_sample_is_undated(findings.of_sample(letter))
    :timber(timber) => {
      lost = findings.samples.first_where(it => it.sample.is_in(timber) and it.alone == :off_curve)
        else return rings_outspan_curve
      "Its sample {lost.sample.letter.capital()} is off the curve. Correct that one, or unlink it."
    }
  }
}

// A tie of a year or two at a range's edge is too common, and too slight, to mention.
const notable_ties = 5

pub fn cautions(dating: Dating, has_partners: Bool) -> List<Text> {
  // There is a sentence for each doubt, and ties are a doubt once five years are left out.
  claim result.size
    == [
      dating.marks.is_poor_fit,
      dating.marks.is_cut_off,
      dating.marks.is_felled_late,
      dating.ties_left_out() >= 5,
    ].count(it => it)

  var found = List<Text>()
  if dating.marks.is_poor_fit {
    found.push(
      if has_partners {
        "The linked samples disagree: no year fits them all well. Check the measurements and ring counts before you trust these years."
      } else {
        "Even the best year matches this measurement poorly."
      }
    )
  }

  if dating.marks.is_cut_off {
    found.push(
      if has_partners {
        "A linked sample may lie beyond the curve's end, and those years weren't tried."
      } else {
        "The curve ends while its years are still likely, so the true date may lie beyond it."
      }
    )
  }

  if dating.marks.is_felled_late {
    found.push("The outermost ring has years later than AD 1950. Check the ring counts.")
  }

  ties = dating.ties_left_out()
  if ties >= notable_ties {
    found.push(
      "{years(ties)} that were left out are just as probable as the last one chosen. Of years that tie, the older are taken."
    )
  }

  found
}
