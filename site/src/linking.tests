import ./fixtures { spans, zigzag }

const outer = Sample { letter: :a, age: 1150, error: 5, ring: 10, is_linked: true }
const inner = Sample { letter: :b, age: 1120, error: 5, ring: 40, is_linked: true }
const stray = Sample { letter: :c, age: 1150, error: 5, ring: 70 }

test "linking narrows three ranges to one, and leaves a sample that isn't linked alone" {
  findings = date_all(zigzag(), [outer, inner, stray], 960)
  expect spans(findings.samples[0].alone).size == 3
  expect spans(findings.samples[0].outcome) == [(1243, 1257)]
  expect spans(findings.samples[1].outcome) == [(1273, 1287)]
  expect findings.outermost_ring.map(spans) == [(1233, 1247)]
  expect findings.samples[2].outcome == findings.samples[0].alone
}

test "a sample that is linked to no other keeps its own dates, even at the curve's end" {
  finding = date_all(zigzag(), [Sample { ..outer, age: 1003, ring: 300 }], 954).samples[0]
  expect finding.outcome is :dated(_) and finding.outcome == finding.alone
}

test "with nothing linked, the outermost ring has no date" {
  expect date_all(zigzag(), [stray], 954).outermost_ring is none
}

test "one sample off the curve leaves all that are linked to it undated" {
  findings = date_all(zigzag(), [outer, Sample { ..inner, age: 9000 }], 954)
  expect findings.samples[0].alone is :dated(_)
  expect findings.samples.all(it => it.outcome == :off_curve)
}
