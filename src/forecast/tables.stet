// Forecast values, queries and answers as CSV. Columns are found by name, and any others are
// ignored.

pub module

import csv
import ./amount { Amount }
import ./forecast { Answer, Query, Series, Value }
import ./times { ValidTime, format_moment, parse_moment, parse_valid_time }

pub data TableError { line: Int, message: Text }

pub TableError is Shown {
  fn text(self) -> Text { "line {@line}: {@message}" }
}

// Passes each row of a forecast file to `handle`, and stops at the first one that's invalid. A row
// whose value is missing is checked like any other, and then left out. Saved answers are refused.
pub fn for_each_value(text: Str, handle: fn(Value)) fails TableError {
  var rows = open(text)

  // An answer has all of a forecast's columns, but its issue may never have published that number.
  if rows.header.has("as_of") and rows.header.has("status") {
    fail bad_row(
      rows.reader,
      "the header has as_of and status, so it holds saved answers, not forecasts",
    )
  }

  check_columns(rows, ["place", "quantity", "issued", "valid", "value"])
  while next_row(edit rows) {
    series = series_in(rows)
    issued = moment_in(rows, "issued")
    valid = valid_time_in(rows)
    amount = amount_in(rows) else continue
    handle(Value { series, issued, valid, amount })
  }
}

pub fn read_queries(text: Str) -> List<Query> fails TableError {
  var rows = open(text), queries = List<Query>()
  check_columns(rows, ["place", "quantity", "valid", "as_of"])
  while next_row(edit rows) {
    queries.push(Query {
      series: series_in(rows),
      valid: valid_time_in(rows),
      as_of: moment_in(rows, "as_of"),
    })
  }

  queries
}

// Returns a table with a row for each query, in order, and the answer that `answer` gives to it.
pub fn write_answers(queries: [Query], answer: fn(Query) -> Answer) -> Text {
  var out = csv.Writer.for_programs(',', line_ending: :lf)
  out.write_row(["place", "quantity", "valid", "as_of", "status", "value", "issued"])
  for query in queries {
    out.write_cell(query.series.place)
    out.write_cell(query.series.quantity)
    out.write_cell("{query.valid}")
    out.write_cell(format_moment(query.as_of))
    for text in answer_cells(answer(query)) { out.write_cell(text) }
    out.end_row()
  }

  out.take_text()
}

// Returns the status, the value and the issue time.
fn answer_cells(answer: Answer) -> [Text; 3] {
  match answer {
    :found(forecast) => ["found", "{forecast.amount}", format_moment(forecast.issued)]
    :unavailable(:nothing_issued) => ["nothing_issued", "", ""]
    :unavailable(:not_covered) => ["not_covered", "", ""]
    :unavailable(:conflict(issued)) => ["conflict", "", format_moment(issued)]
  }
}

// A table that's being read. `csv.named_reader` would take an empty row for the header, and refuse
// a file for what's in the rows and columns that are ignored here.
type Rows { reader: csv.Reader, header: List<Text> }

fn open(text: Str) -> Rows {
  from text

  var reader = csv.reader(text, ',')
  header: List<Text> = if next_filled_row(edit reader) { reader.row } else { [] }
  Rows { reader, header }
}

fn check_columns(rows: Rows, columns: [Str]) {
  for column in columns {
    count = rows.header.count(name => name == column)
    if count == 0 {
      fail bad_row(rows.reader, "the header has no column named {column}")
    }

    if count > 1 { fail bad_row(rows.reader, "two columns have the same name") }
  }
}

fn next_row(edit rows: Rows) -> Bool {
  if not next_filled_row(edit rows.reader) { return false }
  if rows.reader.row.size != rows.header.size {
    fail bad_row(rows.reader, "a row has a different number of cells than the header")
  }

  true
}

// Skips rows of empty cells, which is how a spreadsheet saves a blank row.
fn next_filled_row(edit reader: csv.Reader) -> Bool {
  loop {
    has_row = reader.next() catch e {
      fail TableError { line: e.line, message: "{e.kind.message()}" }
    }

    if not has_row { return false }
    if reader.row.any(text => not text.is_empty()) { return true }
  }
}

fn cell(rows: Rows, column: Str) -> Str {
  from rows

  at = rows.header.find_where(name => name == column)
    else panic("the header was checked for this column")
  rows.reader.row[at]
}

fn series_in(rows: Rows) -> Series {
  Series { place: name_in(rows, "place"), quantity: name_in(rows, "quantity") }
}

fn name_in(rows: Rows, column: Str) -> Text {
  name = cell(rows, column)
  if name.is_blank() { fail bad_cell(rows, column, "can't be blank") }
  name
}

fn moment_in(rows: Rows, column: Str) -> Moment {
  parse_moment(cell(rows, column)) catch e { fail bad_cell(rows, column, e.message) }
}

fn valid_time_in(rows: Rows) -> ValidTime {
  parse_valid_time(cell(rows, "valid")) catch e { fail bad_cell(rows, "valid", e.message) }
}

// Returns none if the value is missing.
fn amount_in(rows: Rows) -> Amount? {
  text = cell(rows, "value")
  if Amount.parse(text) is some(amount) { return amount }
  if text.lower_ascii() is "" | "na" | "nan" { return none }
  fail bad_cell(rows, "value", "expected a number, such as -3.5 or 1.2e-05")
}

fn bad_cell(rows: Rows, column: Str, problem: Str) -> TableError {
  bad_row(rows.reader, "{column}: {problem}")
}

fn bad_row(reader: csv.Reader, message: Str) -> TableError {
  TableError { line: reader.line, message }
}
