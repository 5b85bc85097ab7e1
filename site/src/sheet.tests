// Reads the copy for a spreadsheet, so that tests can name its columns.

pub data SheetRow {
  sample: Text,
  name: Text,
  age: Text,
  uncertainty: Text,
  ring: Text,
  curve: Text,
  level: Text,
  from: Text,
  to: Text,
  probability: Text,
  cautions: Text,
  timber: Text,
  rounding: Text,
}

// Returns the rows below the headings, once it has checked that those are in this order.
pub fn read_sheet(lines: [List<Text>]) -> List<SheetRow> {
  expect lines[0].join("|")
    == "Sample|Name|Age BP|Uncertainty|Linked at ring|Curve|Probability asked for|From|To|Probability|Cautions|Timber|Rounding"

  lines[1..].map(cells => {
    [
      sample,
      name,
      age,
      uncertainty,
      ring,
      curve,
      level,
      from,
      to,
      probability,
      cautions,
      timber,
      rounding,
    ] = cells else panic("a row doesn't have one cell for each heading")
    SheetRow {
      sample,
      name,
      age,
      uncertainty,
      ring,
      curve,
      level,
      from,
      to,
      probability,
      cautions,
      timber,
      rounding,
    }
  })
}

// Every cell, with a bar between each two.
pub fn SheetRow.whole(self) -> Text {
  [
    @sample, @name, @age, @uncertainty, @ring, @curve, @level, @from, @to, @probability, @cautions,
    @timber, @rounding,
  ].join("|")
}
