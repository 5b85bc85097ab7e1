// A slice of the timber, with its outermost ring on the right and a pin for each linked sample.
import ../bench
import ../gesture
import ../sample { Sample, max_ring }
import ../viewing
import ../wording
import ./sample_form

// On a very old tree, a line stands for several rings.
const max_lines = 200

pub view Timber() {
  live pins = bench.linked.sorted_by(it => it.ring)

  outcome = bench.findings.outermost_ring else return

  <section class="panel" aria-label="The timber">
    <h2>"The timber"</h2>
    <div
      class="timber"
      on.pointermove={gesture.follow(event)}
      on.pointerup={gesture.release(event, keeps: true)}
      on.pointercancel={gesture.release(event, keeps: false)}
    >
      <Rings/>
      for i in 1..@pins.size { <Gap outer={@pins[i - 1].ring} inner={@pins[i].ring}/> }
      for sample in bench.linked { <Pin sample={sample}/> }
    </div>
    <p class="felling">"Outermost ring: " <b>{wording.spans(outcome, viewing.notation)}</b></p>
    <p class="muted">
      "If bark lies on that ring, that is when the tree was felled. If wood is missing, it was felled later. Drag a pin to change its ring count."
    </p>
  </section>
}

fn across(ring: Int) -> F64 { 100.0 - 100.0 * F64(ring) / F64(viewing.ring_count) }

view Rings() {
  <div class="wood">
    <svg class="layer" viewBox="0 0 100 100" preserveAspectRatio="none" aria-hidden="true">
      step = viewing.ring_count.ceil_div(max_lines)
      for line in 0..=viewing.ring_count / step {
        <path class.tenth={line % 10 == 0} d="M{across(line * step) - 1.0},0 q2,50 0,100"/>
      }
    </svg>
  </div>
}

view Gap(outer: Int, inner: Int) {
  <div class="gap" style.left="{across(inner)}%" style.width="{across(outer) - across(inner)}%">
    <span>{wording.years(inner - outer)}</span>
  </div>
}

// Taking a pin selects its sample.
view Pin(sample: Sample) {
  <div
    class="letter pin sample-{sample.letter.name}"
    role="slider"
    tabindex="0"
    aria-label="Ring of sample {sample.letter.capital()}"
    aria-valuemin="0"
    aria-valuemax={max_ring}
    aria-valuenow={sample.ring}
    style.left="{across(sample.ring)}%"
    on.pointerenter={sample_form.finish_before_touch(event)}
    on.pointerdown={gesture.grab(:pin(sample.letter), event)}
    on.pointermove={}
    on.keydown={gesture.nudge(:pin(sample.letter), event)}
  >
    {sample.letter.capital()}
  </div>
}
