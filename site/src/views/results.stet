// Every sample's dates in one table.
import fields
import extra/data_table { column }
import extra/data_table/clipboard_text
import ../bench
import ../calibration { Outcome }
import ../linking { Finding }
import ../ranges { Range }
import ../report
import ../rounding { Rounding, Scale }
import ../sample { Letter }
import ../viewing
import ../wording
import ./controls { CopyButton, Segmented }

// A date's ranges are kept apart, so that a line only breaks between them.
data Listing { spans: List<Text> = [], words: Text, is_left_exact: Bool = false }

Listing is fields.Fields

data Row {
  letter: Letter,
  name: Text,
  age: Int,
  measurement: Text,
  alone: Listing,
  linked: Listing,
  timber: Text,
}

Row is fields.Fields

fn row_of(finding: Finding) -> Row {
  (sample, scale, curve) = (finding.sample, viewing.report_scale, bench.calibration_curve)
  Row {
    letter: sample.letter,
    name: sample.name,
    age: sample.age,
    measurement: sample.measurement(),
    alone: listing_of(finding.alone, scale.alone(finding, curve), scale),
    linked: if sample.is_linked {
      listing_of(finding.outcome, scale.outcome(bench.findings, finding, curve), scale)
    } else {
      Listing { words: "Not linked" }
    },
    timber: if sample.is_linked { sample.timber.label(bench.timber_names) } else { "None" },
  }
}

fn listing_of(outcome: Outcome, rounded: [Range], scale: Scale) -> Listing {
  :dated(dating) = outcome else return Listing { words: "No date" }
  Listing {
    spans: wording.span_list(rounded, scale.notation),
    words: wording.marks(dating),
    is_left_exact: rounded.any(it => scale.leaves_exact(it)),
  }
}

fn text_to_copy() -> Text {
  rows = report.rows(
    bench.findings, bench.timber_names, bench.calibration_curve, bench.curve_name, bench.level,
    viewing.report_scale,
  )
  clipboard_text.write(rows)
}

pub view Results() {
  live columns = [
    column("letter", "Sample", cell_class: "wrap"),
    column("age", "Measurement"),
    column("alone", "Alone", cell_class: "wrap", has_data: false),
    column("linked", "Linked", cell_class: "wrap", has_data: false),
    column("timber", "Timber", sortable: false, cell_class: "wrap"),
  ]
  live rows = bench.findings.samples.map(finding => row_of(finding))
  live table = data_table.table(@rows, row => row.letter.capital(), @columns)

  <section class="panel results" aria-label="All the dates">
    <div class="row">
      <h2>"All the dates, at {wording.level(bench.level)}"</h2>
      <RoundingButtons/>
      <CopyButton text={text_to_copy} what="the results" done="Copied, with a row for each range.">
        "Copy for a spreadsheet"
      </CopyButton>
    </div>
    <data_table.Table table={@table} label="Dates of the samples" class="in-pane">
      view cell(row, field) {
        match field {
          "letter" => {
            <span class="letter sample-{row.letter.name}">{row.letter.capital()}</span>
            " {row.name}"
          }
          "age" => "{row.measurement}"
          "alone" => <Dates listing={row.alone}/>
          "linked" => <Dates listing={row.linked}/>
          else => "{@table.cell_text(row, field)}"
        }
      }
    </data_table.Table>
    if viewing.report_scale.rounding != :exact {
      <p class="muted rounding-note">
        "Rounded outward to {viewing.report_scale.rounding.step} years. The probabilities are still those of the exact ranges."
      </p>
    }
    if @rows.any(row => row.alone.is_left_exact or row.linked.is_left_exact) {
      <p class="muted rounding-note">
        "Some years were left exact, since rounding them would pass the curve's end, join two ranges or change a timber's ring spacing."
      </p>
    }
  </section>
}

view RoundingButtons() {
  <div class="row">
    <span id="round-years">"Round years"</span>
    <Segmented
      aria-labelledby="round-years"
      choices={Rounding.all}
      chosen={viewing.report_scale.rounding}
      label={it => it.label}
      on.choose={viewing.set_rounding(value)}
    />
  </div>
}

view Dates(listing: Listing) {
  for i, span in listing.spans key i {
    if i > 0 { " " }
    <span class="range">
      {if i < listing.spans.size - 1 { "{span}," } else { span }}
    </span>
  }
  {listing.words}
}
