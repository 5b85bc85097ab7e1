// Reads a curve from a .14c file, a CSV file or a spreadsheet's cells. A row that can't be read is
// never skipped, since a missing row would quietly change the dates.
import unicode
import ./calendar { Notation }
import ./curve { CurveAge, CurveError, Knot, Knots, Year }

pub table Fault | advice: Str {
  not_numbers   | "needs a year, a radiocarbon age and perhaps an error, as plain numbers such as 2450 or 12.5"
  thousands     | "seems to have a comma inside a number. Remove the thousands separators"
  part_year     | "has a year that isn't whole"
  year_zero     | "has the year 0, but 1 BC is followed by AD 1"
  far_year      | "has a year that radiocarbon can't reach"
  far_age       | "has an age that radiocarbon can't reach"
  bad_error     | "needs an error from 0 to 10000"
  no_error      | "gives no error, though other rows do. Give it one, which may be written as 0"
  same_year     | "repeats a year"
}

pub type Problem = too_short | bad_line(number: Int, fault: Fault)

pub fn Problem.message(self) -> Text {
  match self {
    :too_short => "A curve needs at least two rows of numbers."
    :bad_line(number, fault) => "Line {number} {fault.advice}."
  }
}

// `notation` says how the first column counts its years. The rows may be in any order.
pub fn parse(text: Str, notation: Notation) -> Knots {
  var knots = List<Knot>(), years = Set<Int>()
  var has_errors = false, first_without_error: Int? = none
  for index, line in text.replace("\r\n", "\n").replace("\r", "\n").lines() {
    cells = cells_of(line)
    if cells.all(cell => cell.is_empty()) or is_comment(line.trim()) { continue }
    if knots.is_empty() and is_heading(cells) { continue }

    if has_thousands_separator(line) { fail Problem.bad_line(index + 1, :thousands) }
    knot = knot_of(cells, notation) catch fault { fail Problem.bad_line(index + 1, fault) }
    if years.has(knot.year) { fail Problem.bad_line(index + 1, :same_year) }
    years.add(knot.year)
    knots.push(knot)

    // Among rows with errors, one without may have been cut short in the middle of its age.
    if gives_error(cells) {
      has_errors = true
    } else if first_without_error is none {
      first_without_error = index + 1
    }

    if has_errors and first_without_error is some(number) {
      fail Problem.bad_line(number, :no_error)
    }
  }

  Knots.of(knots.sorted_by(knot => knot.year)) else fail Problem.too_short
}

const separators: List<Text> = [";", "\t", ","]

// A line has only one kind of separator, so that "2,450" between tabs isn't read as two cells.
fn separator_of(line: Str) -> Text? { separators.first_where(it => line.trim().contains(it)) }

fn cells_of(line: Str) -> List<Str> {
  if separator_of(line) is some(separator) {
    return line.split_text(separator).list().map(cell => cell.trim())
  }

  line.split(' ').list().filter(cell => not cell.is_blank()).map(cell => cell.trim())
}

// In "10,000, 8,900", only the space tells the comma that ends the year from the one inside it.
fn has_thousands_separator(line: Str) -> Bool {
  [_, group, next, ..] = line.split(',').list() else return false
  separator_of(line) == ","
    and group.size == 3
    and group.bytes.all(it => it.is_digit())
    and next.starts_with(" ")
}

fn is_comment(line: Str) -> Bool {
  line.starts_with("!") or (line.starts_with("#") and not is_failed_row(line))
}

const english_errors: List<Text> = [
  "#N/A", "#REF!", "#VALUE!", "#DIV/0!", "#NAME?", "#NUM!", "#NULL!", "#ERROR!", "#SPILL!",
  "#CALC!",
]

// A spreadsheet writes a failed cell as # and a word in capitals, such as #NV or #ЗНАЧ!, and one
// that is too narrow as a run of #. The word depends on its language, so such a row is told from a
// comment by the next cell, which has an age or has failed too.
fn is_failed_row(line: Str) -> Bool {
  if english_errors.any(error => line.starts_with(error)) { return true }
  if not separators.any(separator => line.contains(separator)) { return false }
  [year, age, ..] = cells_of(line) else return false
  is_failed_cell(year) and (is_failed_cell(age) or age.to_float() is not none)
}

// A number with # before it has been commented out.
fn is_failed_cell(cell: Str) -> Bool {
  cell.size > 1
    and cell.starts_with("#")
    and not cell.chars.any(char => char.is_space() or unicode.is_lower(char))
    and cell.replace("#", "").to_float() is none
}

// If the year or the age has failed, or has units as "2450 BP" does, the line is a damaged row.
fn is_heading(cells: [Str]) -> Bool {
  cells[0].chars.any(char => unicode.is_letter(char))
    and cells.all(cell => cell.to_float() is none)
    and not cells[..min(2, cells.size)].any(
      cell => begins_with_number(cell) or is_failed_cell(cell)
    )
}

fn begins_with_number(cell: Str) -> Bool {
  is_isotope = ["14c", "14 c", "14-c"].any(name => cell.lower_ascii().starts_with(name))
  not is_isotope and (cell.strip_prefix("-") else cell).bytes.first() is some('0'..='9')
}

// Any columns after the third are ignored.
fn knot_of(cells: [Str], notation: Notation) -> Knot {
  if cells.size < 2 { fail Fault.not_numbers }
  (year, age) = (number_of(cells[0]), number_of(cells[1]))
  error = if gives_error(cells) { number_of(cells[2]) } else { 0.0 }
  Knot {
    year: year_of(year, notation),
    age: CurveAge.of(age) else fail Fault.far_age,
    error: CurveError.of(error) else fail Fault.bad_error,
  }
}

fn gives_error(cells: [Str]) -> Bool { cells.size >= 3 and not cells[2].is_empty() }

fn number_of(cell: Str) -> F64 { cell.to_float() else fail Fault.not_numbers }

fn year_of(number: F64, notation: Notation) -> Year {
  if number != number.round() { fail Fault.part_year }
  whole = number.to_int(-1_000_000, 1_000_000) else fail Fault.far_year
  year = match notation {
    :before_present => whole
    :bc_ad => calendar.from_signed(whole) else fail Fault.year_zero
  }

  Year.of(year) else fail Fault.far_year
}
