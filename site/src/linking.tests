import random
import ./fixtures { spans, zigzag }
import ./model
import ./sample { Letter }

const outer = Sample { letter: :a, age: 1150, error: 5, ring: 10, is_linked: true }
const inner = Sample { letter: :b, age: 1120, error: 5, ring: 40, is_linked: true }
const stray = Sample { letter: :c, age: 1150, error: 5, ring: 70 }

test "linking narrows three ranges to one, and leaves a sample that isn't linked alone" {
  findings = date_all(zigzag(), [outer, inner, stray], 960)
  expect spans(findings.samples[0].alone).size == 3
  expect spans(findings.samples[0].outcome) == [(1243, 1257)]
  expect spans(findings.samples[1].outcome) == [(1273, 1287)]
  expect findings.outermost_ring(:one).map(spans) == [(1233, 1247)]
  expect findings.samples[2].outcome == findings.samples[0].alone
}

test "a sample that is linked to no other keeps its own dates, even at the curve's end" {
  finding = date_all(zigzag(), [Sample { ..outer, age: 1003, ring: 300 }], 954).samples[0]
  expect finding.outcome is :dated(_) and finding.outcome == finding.alone
}

test "with nothing linked, the outermost ring has no date" {
  expect date_all(zigzag(), [stray], 954).outermost_ring(:one) is none
}

test "one sample off the curve leaves all that are linked to it undated" {
  findings = date_all(zigzag(), [outer, Sample { ..inner, age: 9000 }], 954)
  expect findings.samples[0].alone is :dated(_)
  expect findings.samples.all(it => it.outcome == :off_curve)
}

test "up to twelve linked samples have the plain model's weights" (seed: u64) {
  (knots, samples) = model.invent(seed, each(1..=12))
  outer_ring =
    date_all(Curve(knots), samples, 954).outermost_ring(:one) else panic("nothing is linked")
  expect model.wrong_years(outer_ring.dating() else panic("undated"), knots, samples) == []
}

test "a sample alone has the model's weights, and an unlinked one sways no other" (seed: u64) {
  (knots, invented) = model.invent(seed, 12)
  samples = invented.map(it => Sample { ..it, is_linked: it.letter == :h or it.age % 2 == 0 })
  findings = date_all(Curve(knots), samples, 954)
  for finding in findings.samples {
    alone = finding.alone.dating() else panic("undated")
    expect model.wrong_years(alone, knots, [Sample { ..finding.sample, ring: 0 }]) == []
  }

  outer_ring = findings.outermost_ring(:one) else panic("nothing is linked")
  linked = samples.filter(it => it.is_linked)
  expect model.wrong_years(outer_ring.dating() else panic("undated"), knots, linked) == []
}

test "the eighth sample alone can settle which crossing is right" {
  // The first seven share a ring and fit all three crossings. The last only fits the first rise.
  rough = Letter.all[..7].map(letter => Sample { ..outer, letter, error: 15, ring: 100 })
  last = Sample { ..outer, letter: :h, age: 1050, ring: 0 }
  expect spans(date_all(zigzag(), rough, 954).samples[0].outcome).size == 3

  // The errors combine to 3.75, so ±7.5 holds 95.5%.
  expect spans(date_all(zigzag(), rough + [last], 954).samples[0].outcome) == [(1143, 1157)]
}

test "every sample of a timber is warned if its best fit fails a chi-squared test" (seed: u64) {
  (knots, samples) = model.invent(seed, each(1..=12))
  findings = date_all(Curve(knots), samples, 954)
  for finding in findings.samples {
    dating = finding.outcome.dating() else panic("undated")
    chi_squared = model.chi_squared(knots, samples, dating.best_year - finding.sample.ring)
    chance = model.chance_of_exceeding(chi_squared, max(1, samples.size - 1))

    // The limits have two decimals, so either answer will do within a hair of 5%.
    expect if dating.marks.is_poor_fit { chance < 0.0502 } else { chance > 0.0498 }
  }
}

test "each timber has the model's weights for its own samples, whatever the others are" (
  seed: u64,
) {
  (knots, invented) = model.invent(seed, 12)
  var rng = random.new(seed)
  samples = invented.map(it => Sample {
    ..it,
    timber: Timber.all[rng.below(4)],
    is_linked: rng.below(4) > 0,
  })

  findings = date_all(Curve(knots), samples, 954)
  for timber in Timber.all {
    own = samples.filter(it => it.is_linked and it.timber == timber)
    expect (findings.outermost_ring(timber) is none) == own.is_empty()
    outer_ring = findings.outermost_ring(timber) else continue
    expect model.wrong_years(outer_ring.dating() else panic("undated"), knots, own) == []

    // Every other sample is taken off the curve, and no date or mark of this timber's changes.
    spoiled = samples.map(it => if own.has(it) { it } else { Sample { ..it, age: 9000 } })
    after = date_all(Curve(knots), spoiled, 954)
    expect after.outermost_ring(timber) == outer_ring
    expect after.samples.filter(it => own.has(it.sample))
      == findings.samples.filter(it => own.has(it.sample))
  }
}
