// A slice of each timber, with its outermost ring on the right and a pin for each linked sample.
import ../bench
import ../sample { Sample, max_ring }
import ../timber { Timber }
import ../viewing
import ../wording
import ./dragging { DragArea, Draggable }
import ./typing { Field }

// On a very old tree, a line stands for several rings.
const max_lines = 200

pub view Timbers() {
  for timber in Timber.all { <Slice timber={timber}/> }
}

view Slice(timber: Timber) {
  live samples = bench.linked_in(timber)
  live pins = @samples.sorted_by(it => it.ring)
  live ring_count = viewing.ring_count(timber)

  outcome = bench.findings.outermost_ring(timber) else return

  <section class="panel slice" aria-label="Timber {timber.number}">
    <div class="row">
      <h2>{timber.label(bench.timber_names)}</h2>
      <NameField timber={timber}/>
    </div>
    <DragArea class="timber">
      <Rings ring_count={@ring_count}/>
      for i in 1..@pins.size {
        <Spacing outer={@pins[i - 1].ring} inner={@pins[i].ring} ring_count={@ring_count}/>
      }
      for sample in @samples { <Pin sample={sample} ring_count={@ring_count}/> }
    </DragArea>
    <p class="felling">"Outermost ring: " <b>{wording.spans(outcome, viewing.notation)}</b></p>
    <p class="muted">
      "If bark lies on that ring, that is when the tree was felled. If wood is missing, it was felled later. Drag a pin to change its ring count."
    </p>
  </section>
}

view NameField(timber: Timber) {
  <Field
    id="timber-{timber.name}"
    class="end"
    aria-label="Name of Timber {timber.number}"
    placeholder="Name this timber"
    maxlength="60"
    value={bench.timber_names[Int(timber)]}
    on.change={bench.make(:timber_name(timber, value))}
  />
}

fn across(ring: Int, ring_count: Int) -> F64 { 100.0 - 100.0 * F64(ring) / F64(ring_count) }

view Rings(ring_count: Int) {
  <div class="wood">
    <svg class="layer" viewBox="0 0 100 100" preserveAspectRatio="none" aria-hidden="true">
      step = ring_count.ceil_div(max_lines)
      for line in 0..=ring_count / step {
        <path
          class.tenth={line % 10 == 0}
          d="M{across(line * step, ring_count) - 1.0},0 q2,50 0,100"
        />
      }
    </svg>
  </div>
}

// The years between two neighboring pins.
view Spacing(outer: Int, inner: Int, ring_count: Int) {
  left = across(inner, ring_count)

  <div class="spacing" style.left="{left}%" style.width="{across(outer, ring_count) - left}%">
    <span>{wording.years(inner - outer)}</span>
  </div>
}

// Taking a pin selects its sample.
view Pin(sample: Sample, ring_count: Int) {
  <Draggable
    grip={:pin(sample.letter)}
    class="letter pin sample-{sample.letter.name}"
    role="slider"
    tabindex="0"
    aria-label="Ring of sample {sample.letter.capital()}"
    aria-valuemin="0"
    aria-valuemax={max_ring}
    aria-valuenow={sample.ring}
    style.left="{across(sample.ring, ring_count)}%"
  >
    {sample.letter.capital()}
  </Draggable>
}
