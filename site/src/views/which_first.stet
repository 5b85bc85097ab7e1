// Two menus of dates, and which of the two came first.
import ../bench
import ../choice { Choice, Choices }
import ../comparison { Comparison }
import ../comparison_text
import ../wording
import ./controls { CopyButton }
import ./gap_chart { GapChart }

fn text_to_copy() -> Text {
  comparison_text.whole(
    bench.sides, bench.comparison, bench.findings, bench.timber_names, bench.curve_name,
    bench.level,
  )
}

pub view WhichFirst() {
  <section class="panel comparison" aria-label="Comparison">
    <div class="row">
      <h2>"Which came first?"</h2>
      <CopyButton
        class="end"
        disabled={bench.sides.is_empty()}
        text={text_to_copy}
        what="the comparison"
        done="Copied the comparison."
      >
        "Copy the comparison"
      </CopyButton>
    </div>
    <div class="menus">
      <Menu
        label="First"
        chosen={bench.compared.first}
        on.choose={bench.make(:compare(Choices { ..bench.compared, first: value }))}
      />
      <Menu
        label="Second"
        chosen={bench.compared.second}
        on.choose={bench.make(:compare(Choices { ..bench.compared, second: value }))}
      />
    </div>
    if bench.sides.is_empty() {
      <p class="muted">
        "Choose two different dates. A timber means its outermost ring, and a linked sample has its linked date."
      </p>
    } else {
      if bench.comparison is some(found) { <Numbers found={found}/> }
      <Remarks/>
    }
  </section>
}

view Menu(label: Str, chosen: Choice?, on.choose: Choice?) {
  live offered = choice.menu(bench.samples)

  <label>
    {label}
    <select
      value={chosen.map(it => code(it)) else ""}
      on.change={on.choose(@offered.first_where(it => code(it) == value))}
    >
      <option value=""></option>
      for option in @offered key code(option) {
        <option value={code(option)}>
          {comparison_text.label(option, bench.findings, bench.timber_names)}
        </option>
      }
    </select>
  </label>
}

fn code(chosen: Choice) -> Text {
  match chosen {
    :timber(timber) => "timber-{timber.name}"
    :sample(letter) => "sample-{letter.name}"
  }
}

view Numbers(found: Comparison) {
  <dl class="order">
    for line in comparison_text.order_lines(found) key line.words {
      <div><dt>{line.words}</dt><dd>{line.chance}</dd></div>
    }
  </dl>
  if found.gap is some(gap) {
    lines = comparison_text.gap_lines(found)
    <GapChart gap={gap} chances={lines.map(it => it.chance)}/>
    <h3>
      if found.is_by_rings {
        "The first is"
      } else {
        "At {wording.level(bench.level)}, the first is"
      }
    </h3>
    <ol class="gaps">
      for i, line in lines key i {
        <li style.background-size="{line.share}%"><b>{line.words}</b><span>{line.chance}</span></li>
      }
    </ol>
  }
}

view Remarks() {
  (findings, names) = (bench.findings, bench.timber_names)

  for i, reason in comparison_text.reasons(bench.sides, bench.comparison, findings, names) key i {
    <p class="basis">{reason}</p>
  }
  for i, caution in bench.sides.flat_map(it => comparison_text.cautions(it, findings, names))
      key i {
    <p class="alert warning">{caution}</p>
  }
  <p class="muted">{comparison_text.reminder}</p>
}
