import random

fn rows(text: Str, notation: Notation = :before_present) -> List<(Int, F64, F64)> {
  parse(text, notation).map(knot => (knot.year, knot.age, knot.error))
}

test "reads a .14c file, with its comments, extra columns and oldest year first" {
  text = "\u{feff}## A curve\r\n# CAL BP, 14C age,Sigma,Delta 14C,Sigma\r\n10, 126, 9,-14.4,1.1\r\n0,199,11,-24.5,1.3\r\n"
  expect rows(text) == [(0, 199.0, 11.0), (10, 126.0, 9.0)]
}

test "reads any of the usual separators, under a heading" {
  gap = each("\t", ";", ", ", "   ")
  expect rows("year{gap}14C age\n5{gap}70.5{gap}8\n\n10{gap}60{gap}0")
    == [(5, 70.5, 8.0), (10, 60.0, 0.0)]
}

test "reads years BC as negative numbers" {
  expect rows("-500 2400\n1 2000", notation: :bc_ad) == [(1949, 2000.0, 0.0), (2449, 2400.0, 0.0)]
  expect rows("-5 2000\n0 2000", notation: :bc_ad) fails :bad_line(2, :year_zero)
}

test "names the line that is wrong" {
  expect rows("# note\n1,2\n3,x") fails :bad_line(3, :not_numbers)
  expect rows("1,2\nmore below\n3,4") fails :bad_line(2, :not_numbers)
  expect rows("1,2\n2.5,3") fails :bad_line(2, :part_year)
  expect rows("1,2\n5,3\n1,4") fails :bad_line(3, :same_year)
  expect rows("1,2,-1") fails :bad_line(1, :bad_error)
  expect rows("1e300,2") fails :bad_line(1, :far_year)
  expect rows("1,2e9") fails :bad_line(1, :far_age)
  expect rows(each("", "year,age", "1,2")) fails :too_short
}

test "a doubtful first row is refused, and not misread or taken for a heading" {
  first = each("24S0,2400", "2,450\t2,400", "2,450 2,400 12", "2450;2400,5", "\t2400\t12")
  expect rows("{first}\n1,2\n3,4") fails :bad_line(1, :not_numbers)
}

test "any two knots read back as they were written" (a: Knot, b: Knot) {
  text = "{a.year},{a.age},{a.error}\n{b.year},{b.age},{b.error}"
  if a.year == b.year {
    expect parse(text, :before_present) fails :bad_line(2, :same_year)
  } else {
    expect parse(text, :before_present) == [a, b].sorted_by(knot => knot.year)
  }
}

test "comments, empty rows and a blank error column are no fault, and later columns are ignored" {
  expect rows("! note\n1,2,\n,,\n  # more\n7,8,,9") == [(1, 2.0, 0.0), (7, 8.0, 0.0)]
  expect rows("! note\n1,2,0\n,,\n  # more\n3,4,5,6") == [(1, 2.0, 0.0), (3, 4.0, 5.0)]
  expect rows("! note\n1,2,\n,,\n  # more\n3,4,5,6\n7,8,,9") fails :bad_line(2, :no_error)
}

test "the years may reach each limit, and no further" {
  expect rows("-1000,0\n100000,0") == [(-1000, 0.0, 0.0), (100_000, 0.0, 0.0)]
  expect rows("5,0\n{each(-1001, 100_001)},0") fails :bad_line(2, :far_year)
}

test "every row of a curve is read, in any order and under any heading" (knots: Knots, seed: u64) {
  (gap, ending) = (each("\t", ";", ",", " "), each("\n", "\r\n"))
  var lines = knots.map(it => "{it.year}{gap}{it.age}{gap}{it.error}"), rng = random.new(seed)
  lines.extend(["", "# a comment"])
  rng.shuffle(edit lines)
  expect parse("year{gap}age{ending}{lines.join(ending)}", :before_present) == knots
}

test "a bad row is refused by its number wherever it stands, and is never skipped" {
  bad = each(
    "7",
    "7,",
    ",7",
    ",7,7",
    "7,,7",
    "7,x",
    "x,7",
    "7,7,x",
    "7,7;7",
    "7\t7;7",
    "7,NaN",
    "inf,7",
    "?,?",
  )
  at = each(1..=4)
  var lines: List<Text> = ["year,age", "1,10", "", "2,20"]
  lines.insert(at, bad)
  expect refused_line(lines.join("\n")) == at + 1
}

test "a spreadsheet's failed cell is refused, and not taken for a comment or a heading" {
  cell = each("#N/A", "#REF!", "#VALUE!", "#DIV/0!", "#NAME?", "#NUM!")
  expect rows("1\t10\n{cell}\t500\n3\t30") fails :bad_line(2, :not_numbers)
  expect rows("{cell},{cell}\n1,10\n3,30") fails :bad_line(1, :not_numbers)
  expect rows("#NAME of the curve\n#2,20\n1,10\n3,30").size == 2
}

test "a failed cell is refused in any spreadsheet's language" {
  cell = each("#NV", "#WERT!", "#Н/Д", "#¡REF!", "########")
  expect rows("1\t10\n{cell}\t500\n3\t30") fails :bad_line(2, :not_numbers)
  expect rows("1;10\n{cell};{cell}\n3;30") fails :bad_line(2, :not_numbers)
}

test "a first row with units or a note isn't taken for a heading" {
  first = each("2450\t2400\t12\tSmith; Jones", "2450 BP,2400±12", "AD 500,1600 BP", "-500 AD;?")
  expect rows("{first}\n1,2\n3,4") fails :bad_line(1, :not_numbers)
}

test "a carriage return ends a line, so a comment doesn't swallow the rows after it" {
  expect rows("# note\r1,10\r3,30\n5,50\r\n7,70").size == 4
  expect rows("1,10\r\n3,30\r5,x") fails :bad_line(3, :not_numbers)
}

test "a heading may be in any alphabet" {
  expect rows("{each("Год;Возраст", "Жыл\tЖасы", "年代,年龄")}\n1,10\n3,30").size == 2
}

type Damage = failed_year | failed_row | units | note

// Spoils a row as a spreadsheet or a person might. Its words are in capitals, from three alphabets.
fn damaged(knot: Knot, damage: Damage, gap: Str, edit rng: random.Rng) -> Text {
  letters = ["N", "V", "Ü", "Д", "Σ", "/", "!", "#"]
  word = List.filled_by(2 + rng.below(5), _ => letters[rng.below(letters.size)]).join("")
  match damage {
    :failed_year => "#{word}{gap}{knot.age}{gap}{knot.error}"
    :failed_row => "#{word}{gap}#{word}"
    :units => "{knot.year} {word}{gap}{knot.age} {word}"
    :note => "{knot.year}{gap}{knot.age}{gap}{knot.error}{gap}{word}; {word}, {word}"
  }
}

test "a damaged row is read right or refused by its number, and is never dropped" (
  knots: Knots,
  damage: Damage,
  seed: u64,
) {
  (gap, ending) = (each("\t", ";", ","), each("\n", "\r\n", "\r"))
  var rng = random.new(seed), lines = knots.map(it => "{it.year}{gap}{it.age}{gap}{it.error}")
  at = rng.below(lines.size)
  lines[at] = damaged(knots[at], damage, gap, edit rng)
  text = "# a comment{ending}{lines.join(ending)}"
  if refused_line(text) is some(number) {
    expect number == at + 2
  } else {
    expect parse(text, :before_present) == knots
  }
}

test "a curve is read only if all of its rows give an error, or none does" (
  knots: Knots,
  seed: u64,
) {
  (gap, percent_lacking) = (each("\t", ";", ",", ", ", " "), each(0, 20, 80, 100))
  var rng = random.new(seed)
  lacks = knots.map(_ => rng.below(100) < percent_lacking)

  // Only a separator that can be seen can leave a cell empty.
  endings: List<Text> = if gap == " " { ["", " "] } else { ["", gap, "{gap}{gap}7"] }
  lines = List.filled_by(knots.size, i => {
    ending = if lacks[i] { endings[rng.below(endings.size)] } else { "{gap}{knots[i].error}" }
    "{knots[i].year}{gap}{knots[i].age}{ending}"
  })

  text = "year{gap}age\n\n{lines.join("\n")}"
  match (lacks.find(true), lacks.has(false)) {
    (none, _) => expect parse(text, :before_present) == knots
    (some(first), true) => expect refused_line(text) == first + 3
    (some(_), false) =>
      expect parse(text, :before_present) == knots.map(it => Knot { ..it, error: 0.0 })
  }
}

test "a year with a thousands separator is refused by its line, and is read once that's removed" (
  year: Year,
  age: u16,
  error: u8,
) {
  var lines: List<Text> = ["year, age, error", "-999, 10, 1", "", "-998, 20, 2"]
  (at, far) = (each(1..=4), max(year, 1000))
  lines.insert(at, "{far.with_commas()}, {Int(age).with_commas()}, {error}")
  expect refused_line(lines.join("\n")) == at + 1
  lines[at] = "{far}, {age}, {error}"
  expect rows(lines.join("\n"))[2] == (Int(far), F64(age), F64(error))
}

test "only three digits between the first comma and a comma with a space look like thousands" {
  (before, after) = (each(",", ", "), each(",", ", "))
  age = each("12", "123", "1234", "-12", "1.5", "1e3")
  is_refused = before == "," and age == "123" and after == ", "
  expect refused_line("1,10,1\n7{before}{age}{after}9,100, 5")
    == if is_refused { some(2) } else { none }

  // A comment, or a note in a row with another separator, may have any commas.
  expect rows("# 10,000, or so\n1;10;1;10,000, or so\n3\t30\t3\t10,000, or so").size == 2
}

test "the comments and headings that curves come with are skipped" {
  above = each(
    "##########",
    "## 2020 edition",
    "#Reimer, 2020",
    "#Реймер, 2020",
    "# REIMER ET AL., 2020",
    "#YEAR,AGE,ERROR",
    "#\t2450\t2400",
    "##-500;2400",
    "14C calibration curve",
    "cal BP,14C age,1σ",
    "Year\t14 C age\t1-sigma",
  )
  expect rows("{above}\n1,10\n3,30").size == 2
}

fn refused_line(text: Str) -> Int? {
  _ = rows(text) catch problem {
    return if problem is :bad_line(number, _) { number } else { none }
  }

  none
}
