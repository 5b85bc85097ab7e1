// Short answers to the questions that students ask next.

pub view Notes() {
  <section class="notes" aria-label="Questions">
    <Note question="What do BP and cal BP mean?">
      "Both count back from AD 1950. An age in years BP is the laboratory's figure, worked out as if the air had always held the same share of radiocarbon. It hasn't, so a curve is needed to get true calendar years, which are written cal BP."
    </Note>
    <Note question="How are the ranges chosen?">
      "Every year of the curve starts out equally likely, and is then weighed by how well it matches the measurement, allowing for the uncertainty of both. Whole years are taken from the most probable downward until they cover the probability that you asked for. Even one year that is left out keeps two ranges apart."
    </Note>
    <Note question="Is the tallest peak the true date?">
      "Not necessarily. The example's sample A was invented to come from 438 BC, which isn't in its most probable range. Report every range."
    </Note>
    <Note question="Does this date the burial?">
      "It dates the year in which the wood grew. Heartwood can be a century older than the felling, and a beam can be reused. For a report, use a full calibration program and the current published curve."
    </Note>
  </section>
}

view Note(question: Str, children: view()) {
  <details name="notes">
    <summary>{question}</summary>
    <p>children()</p>
  </details>
}
