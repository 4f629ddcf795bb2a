import random
import ./forecast { Index }
import ./times { Period }

const header = "place,quantity,issued,valid,value\n"
const first = "2027-01-04T06:00:00Z"  // The first issue, as in the command's tests.
const thursday = "2027-01-07T00:00:00Z/2027-01-08T00:00:00Z"

fn values_in(text: Str) -> List<Value> {
  var values = List<Value>()
  for_each_value(text, value => values.push(value))
  values
}

fn problem_in(text: Str) -> Text {
  _ = values_in(text) catch e { return "{e}" }
  "no problem"
}

test "columns are found by name, as a spreadsheet saves them" {
  text = "\u{feff}value,note,valid,issued,quantity,place\r\n"
    + "4,wet,{thursday},{first},rain,\"Oslo, Blindern\"\r\n,,,,,\r\n\r\n"
  expected = Value {
    series: Series { place: "Oslo, Blindern", quantity: "rain" },
    issued: parse_moment(first),
    valid: parse_valid_time(thursday),
    amount: Amount.from_int(4),
  }

  expect values_in(text) == [expected]
}

test "the rows after a blank one are still read" {
  row = "Oslo,rain,{first},{thursday},4\n"
  expect values_in("{header}{row}{each(",,,,", "")}\n{row}").size == 2

  query = "Oslo,rain,{thursday},{first}\n"
  expect read_queries("place,quantity,valid,as_of\n{query}{each(",,,", "")}\n{query}").size == 2
}

test "a row of empty cells is skipped above the header too, and whatever its width" {
  row = "Oslo,rain,{first},{thursday},4\n"
  expect values_in(each(",,,,\n{header}{row}", "{header},,\n{row}")) == values_in(header + row)
}

test "columns that are ignored may share a name" {
  row = "Oslo,rain,{first},{thursday},4\n"
  expect values_in("flag,flag,{header}a,b,{row}") == values_in(header + row)
}

// Tidying a name would merge two places or quantities, and then a total could mix them.
test "a name is kept exactly, unless it's blank" {
  name = each("oslo", "OSLO", " Oslo", "Oslo ", "Tromsø")
  expect values_in("{header}{name},{name},{first},{thursday},4")[0].series
    == Series { place: name, quantity: name }
  expect problem_in("{header}{name}, ,{first},{thursday},4") == "line 2: quantity: can't be blank"
}

test "a second issue time, or a decimal comma, isn't guessed at" {
  expect problem_in("issued,{header}") == "line 1: two columns have the same name"
  expect problem_in("{header}Oslo,rain,{first},{thursday},4,5")
    == "line 2: a row has a different number of cells than the header"
}

test "a file needs its header, even if it has no rows" {
  expect values_in(header).is_empty()
  expect problem_in("") == "line 1: the header has no column named place"
  expect problem_in("place,quantity,valid,value\n")
    == "line 1: the header has no column named issued"
}

test "a bad cell is reported with its line and column" {
  good = "{header}Oslo,rain,{first},{thursday},4\n"
  expect problem_in("{good},rain,{first},{thursday},4") == "line 3: place: can't be blank"
  expect problem_in("{good}Oslo,rain,2027-01-04,{thursday},4")
    == "line 3: issued: expected a time with its zone, such as 2027-01-04T06:00:00Z"
  expect problem_in("{good}Oslo,rain,{first},{first}/{first},4")
    == "line 3: valid: a period has to end after it starts"
  expect problem_in("{good}Oslo,rain,{first},{thursday},{each("inf", "N/A", "-NaN", " ")}")
    == "line 3: value: expected a number, such as -3.5 or 1.2e-05"
}

// Every way to write a missing value.
const missing: List<Text> = [
  "", "na", "nA", "Na", "NA", "nan", "naN", "nAn", "nAN", "Nan", "NaN", "NAn", "NAN",
]

// Returns every text of up to `size` of these characters.
fn texts_of(characters: Str, size: Int) -> List<Text> {
  if size == 0 { return [""] }
  shorter = texts_of(characters, size - 1)
  [""] + characters.char_list().flat_map(head => shorter.map(rest => "{head}{rest}"))
}

test "a value that isn't a number is left out if it's missing, and otherwise refused" {
  good = "Oslo,rain,{first},{thursday},4\n"
  for value in texts_of("nNaA -+/.", 4) + ["inf", "null", "None", "NaN0", "0NA", "\t", "ＮＡ"] {
    text = "{header}{good}Oslo,rain,{first},{thursday},{value}\n{good}"
    if missing.has(value) {
      expect values_in(text) == values_in(header + good + good)
    } else {
      expect problem_in(text) == "line 3: value: expected a number, such as -3.5 or 1.2e-05"
    }
  }
}

test "no number is missing, not even one that's often a marker" (drawn: Int) {
  number = each(drawn, 0, -999, -9999, 9999)
  expect values_in("{header}Oslo,rain,{first},{thursday},{number}").map(value => value.amount)
    == [Amount.from_int(number)]
}

test "a row's other cells are checked alike, whether its value is a number or missing" {
  var cells: List<Text> = ["Oslo", "rain", first, thursday]
  cells[each(0..4)] = each("", " ", "NA", "a,b", "2027-01-04", first, "{first}/{first}")
  row = cells.join(",")
  for value in missing {
    expect problem_in("{header}{row},{value}") == problem_in("{header}{row},4")
  }
}

test "a row that's cut short or badly quoted is refused" {
  expect problem_in(header + each("Oslo,rain\n", "\"Oslo,rain\n")).starts_with("line 2: ")
}

test "a damaged file is read or refused without a panic" (position: u16, new_byte: u8?) {
  var input = copy "{header}\"Oslo\",rain,2027-01-04T07:00:00.5+01:00,{thursday},-1.5e-3\n".bytes
  at = Int(position) % input.size
  if new_byte is some(byte) { input[at] = byte } else { input.truncate(at) }
  _ = problem_in(input.utf8_lossy())
}

// Lays out a header and its rows with the columns in a drawn order, among others that mean nothing,
// and with empty rows of any width between them.
fn with_clutter(plain: Str, edit rng: random.Rng) -> Text {
  rows = plain.lines()
  var columns = List.filled_by(rows[0].count(",") + 1 + rng.below(4), at => at), text = ""
  rng.shuffle(edit columns)
  for row in rows {
    for _ in 0..rng.below(3) { text.add(",".repeat(rng.below(10)) + "\n") }
    cells = row.split(',').list()
    clutter = ["", "flag", "Value", "\"a,\nb\""]
    text.add(columns.map(at => "{cells.get(at) else clutter[rng.below(4)]}").join(","))
    text.add(if rng.below(2) == 0 { "\n" } else { "\r\n" })
  }

  text
}

test "a file reads the same whatever its order of columns and its clutter" (seed: u32) {
  var rng = random.new(u64(seed))
  values = "{header}Oslo,rain,{first},{thursday},4\nBergen,wind,{first},{first},-1.5"
  expect values_in(with_clutter(values, edit rng)) == values_in(values)

  queries = "place,quantity,valid,as_of\nOslo,rain,{thursday},{first}"
  expect read_queries(with_clutter(queries, edit rng)) == read_queries(queries)
}

const saved_answers = "the header has as_of and status, so it holds saved answers, not forecasts"

// Whatever columns `write_answers` comes to have, what it writes mustn't read as forecasts.
test "no table of answers gives a forecast value" (rows: List<(u8, Int?)>) {
  issued = parse_moment(first)
  queries = rows.map(((hour, _)) => Query {
    series: Series { place: "Oslo", quantity: "rain" },
    valid: :over(Period { start: issued, end: issued + (Int(hour) + 1) * 1h }),
    as_of: issued,
  })

  var index = Index.new()
  for at, query in queries {
    number = rows[at].1 else continue
    index.add(Value {
      series: query.series,
      issued,
      valid: query.valid,
      amount: Amount.from_int(number),
    })
  }

  written = write_answers(queries, query => index.answer(query))
  var handed_over = 0
  expect for_each_value(written, _ => handed_over += 1) fails TableError { line: 1, .. }
  expect handed_over == 0 and problem_in(written) == "line 1: {saved_answers}"
  expect read_queries(written) == queries
}

test "saved answers are known by their header alone, whatever else it has" (seed: u32) {
  var rng = random.new(u64(seed))
  others = header.trim().split(',').list() + ["as_of", "status", "value", "note", ""]
  var names = others.filter(_ => rng.below(4) > 0) + ["as_of", "status"]
  rng.shuffle(edit names)
  above = List.filled_by(rng.below(4), _ => ",".repeat(rng.below(3)) + "\n")
  below = ["", "\n", "\r\n1,2\r\n", "\n\"unclosed"][rng.below(4)]
  mark = ["", "\u{feff}"][rng.below(2)]
  expect problem_in(mark + above.join("") + names.join(",") + below)
    == "line {above.size + 1}: {saved_answers}"
}

test "a file loads unless its header has both as_of and status, spelled exactly" {
  row = "Oslo,rain,{first},{thursday},4\n"
  names = each("as_of,note", "note,status", "as_of,as_of", "as_of,Status", " as_of,status")
  expect values_in("{names},{header}as_of,status,{row}") == values_in(header + row)
}
