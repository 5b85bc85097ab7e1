// Every sample's dates in one table.
import fields
import icons { Icon }
import extra/data_table { column }
import extra/data_table/clipboard_text
import widgets/toasts
import ../bench
import ../calibration { Outcome }
import ../linking { Finding }
import ../report
import ../sample { Letter }
import ../viewing
import ../wording

// A date's ranges are kept apart, so that a line only breaks between them.
data Listing { spans: List<Text> = [], words: Text }

Listing is fields.Fields

data Row {
  letter: Letter,
  name: Text,
  age: Int,
  measurement: Text,
  alone: Listing,
  linked: Listing,
  timber: Text,
}

Row is fields.Fields

fn row_of(finding: Finding) -> Row {
  sample = finding.sample
  Row {
    letter: sample.letter,
    name: sample.name,
    age: sample.age,
    measurement: sample.measurement(),
    alone: listing_of(finding.alone),
    linked: if sample.is_linked {
      listing_of(finding.outcome)
    } else {
      Listing { words: "Not linked" }
    },
    timber: if sample.is_linked { sample.timber.label(bench.timber_names) } else { "None" },
  }
}

fn listing_of(outcome: Outcome) -> Listing {
  :dated(dating) = outcome else return Listing { words: "No date" }
  Listing {
    spans: wording.span_list(dating.ranges, viewing.notation),
    words: wording.marks(dating),
  }
}

action copy_results() {
  skip if running

  rows =
    report.rows(bench.findings, bench.timber_names, bench.curve_name, bench.level, viewing.notation)
  if await Clipboard.write(clipboard_text.write(rows)) {
    toasts.show("Copied, with a row for each range.", kind: :success)
  } else {
    toasts.show("This browser wouldn't copy the results.", kind: :error)
  }
}

pub view Results() {
  live columns = [
    column("letter", "Sample", cell_class: "wrap"),
    column("age", "Measurement"),
    column("alone", "Alone", cell_class: "wrap", has_data: false),
    column("linked", "Linked", cell_class: "wrap", has_data: false),
    column("timber", "Timber", sortable: false, cell_class: "wrap"),
  ]
  live rows = bench.findings.samples.map(finding => row_of(finding))
  live table = data_table.table(@rows, row => row.letter.capital(), @columns)

  <section class="panel results" aria-label="All the dates">
    <div class="row">
      <h2>"All the dates, at {wording.level(bench.level)}"</h2>
      <button class="small end" on.click={copy_results()}>
        <Icon name={icons.clipboard_copy}/>"Copy for a spreadsheet"
      </button>
    </div>
    <data_table.Table table={@table} label="Dates of the samples" class="in-pane">
      view cell(row, field) {
        match field {
          "letter" => {
            <span class="letter sample-{row.letter.name}">{row.letter.capital()}</span>
            " {row.name}"
          }
          "age" => "{row.measurement}"
          "alone" => <Dates listing={row.alone}/>
          "linked" => <Dates listing={row.linked}/>
          else => "{@table.cell_text(row, field)}"
        }
      }
    </data_table.Table>
  </section>
}

view Dates(listing: Listing) {
  for i, span in listing.spans key i {
    if i > 0 { " " }
    <span class="range">
      {if i < listing.spans.size - 1 { "{span}," } else { span }}
    </span>
  }
  {listing.words}
}
