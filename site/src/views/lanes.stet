// Every sample's likely years, one above another on the chart's calendar axis.
import icons { Icon }
import ../bench
import ../calibration { Outcome }
import ../paths
import ../timber { Timber }
import ../viewing
import ../wording
import ./hills { Bars }

pub view Lanes() {
  live are_all_linked = bench.linked.size == bench.samples.size

  <div class="lanes-header">
    <button
      class="small"
      class.primary={not @are_all_linked}
      on.click={bench.make(:link_all(not @are_all_linked))}
    >
      if @are_all_linked {
        <Icon name={icons.unlink}/>"Unlink all"
      } else {
        <Icon name={icons.link}/>"Link all by tree rings"
      }
    </button>
    <p>
      if bench.linked.is_empty() {
        "If samples come from one timber, you can count the years between them."
      } else {
        "The outlines show what each sample gave alone."
      }
    </p>
  </div>
  for finding in bench.findings.samples key finding.sample.letter {
    sample = finding.sample
    <button
      class="plain chart-row lane sample-{sample.letter.name}"
      aria-label="Select sample {sample.letter.capital()}"
      aria-current={sample.letter == bench.sample.letter}
      on.click={bench.select(sample.letter)}
    >
      <span class="lane-title">
        <span class="letter">{sample.letter.capital()}</span>
        <span class="wide-only">"{sample.age} ± {sample.error}"</span>
        if sample.is_linked { <Icon name={icons.link}/>"{sample.timber.number}" }
      </span>
      <Track outcome={finding.outcome} alone={if sample.is_linked { finding.alone } else { none }}/>
    </button>
  }
  for timber in Timber.all {
    outcome = bench.findings.outermost_ring(timber) else continue
    <div class="chart-row lane outermost">
      <span class="lane-title">
        <b>{timber.label(bench.timber_names)}</b><small>"Outermost ring"</small>
      </span>
      <Track outcome={outcome} alone={none}/>
    </div>
  }
}

view Track(outcome: Outcome, alone: Outcome?) {
  live frame = viewing.shown

  <span class="track">
    if alone is some(:dated(dating)) {
      <svg class="layer" viewBox="0 0 100 100" preserveAspectRatio="none" aria-hidden="true">
        <path class="alone" d={paths.bars(@frame, dating.odds, @frame.oldest, @frame.youngest)}/>
      </svg>
    }
    if outcome is :dated(dating) {
      <Bars frame={@frame} odds={dating.odds} ranges={dating.ranges}/>
      <span class="extent">
        {wording.years(dating.year_count())}
        if not dating.ranges.all(it => @frame.has(it.oldest) and @frame.has(it.youngest)) {
          ", not all in view"
        }
      </span>
    } else {
      <span class="extent">"No date"</span>
    }
  </span>
}
