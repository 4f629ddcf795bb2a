// What the command's tests share. They run the real main on a simulated machine, and are in tests/,
// with a file for each subject.
import time
import server/scenarios { CommandResult, run_command, write_file }

const example: [u8] = embed "../examples/forecasts.csv"

pub const header = "place,quantity,issued,valid,value\n"
pub const queries_header = "place,quantity,valid,as_of\n"
pub const answers_header = "place,quantity,valid,as_of,status,value,issued\n"

// The times of three issues, at 06:00 on Monday, Tuesday and Wednesday.
pub const first = "2027-01-04T06:00:00Z"
pub const second = "2027-01-05T06:00:00Z"
pub const third = "2027-01-06T06:00:00Z"

// Moments to ask about, at 09:00, when that day's issue is out.
pub const monday = "2027-01-04T09:00:00Z"
pub const tuesday = "2027-01-05T09:00:00Z"
pub const wednesday = "2027-01-06T09:00:00Z"

// Valid times, which are all on Thursday.
pub const noon = "2027-01-07T12:00:00Z"
pub const thursday = "2027-01-07T00:00:00Z/2027-01-08T00:00:00Z"
pub const morning = "2027-01-07T00:00:00Z/{noon}"
pub const evening = "{noon}/2027-01-08T00:00:00Z"

// Returns a time on Thursday, whose hour 24 is the start of Friday.
pub fn hour(n: Int) -> Text { in_utc(parse_moment(noon) + (n - 12) * 1h) }

pub fn hours(start: Int, end: Int) -> Text { "{hour(start)}/{hour(end)}" }

pub fn in_utc(moment: Moment) -> Text { "{time.Timestamp.of(moment)}" }

// Runs a scene in which f.csv starts out as the example.
pub fn with_tool(scene: fn()) {
  scenarios.run(main, autostart: false, () => {
    write_file("f.csv", example)
    scene()
  })
}

pub fn run_ask(quantity: Str, valid: Str, as_of: Str, files: Str = "f.csv") -> CommandResult {
  run_command("ask {files} --place Oslo --quantity {quantity} --valid {valid} --as-of {as_of}")
}

// Outlooks are asked for on Tuesday morning, when the third issue isn't out yet.
pub fn run_outlook(quantity: Str, window: Str, options: Str) -> CommandResult {
  series = "--place Oslo --quantity {quantity}"
  run_command("outlook f.csv {series} --window {window} --as-of {tuesday} {options}")
}

// Each expected row is a valid time and its answer's cells. A replay has to give them back too.
pub fn expect_outlook(
  rows: Str,
  quantity: Str,
  window: Str,
  options: Str,
  expected: [(Text, Text)],
) {
  lines = expected.map(((valid, answer)) => "Oslo,{quantity},{valid},{tuesday},{answer}\n")
  printed = CommandResult { stdout: answers_header + lines.join("") }
  with_tool(() => {
    write_file("f.csv", "{header}{rows}\n")
    expect run_outlook(quantity, window, options) == printed
    write_file("q.csv", printed.stdout)
    expect run_command("replay q.csv f.csv") == printed
  })
}

// The last expected row is the closing line. Without `--sum`, the others have to be the same.
pub fn expect_sum(rows: Str, quantity: Str, window: Str, step: Str, expected: [(Text, Text)]) {
  if each(true, false) {
    expect_outlook(rows, quantity, window, "--kind totals --sum {step}", expected)
  } else {
    expect_outlook(rows, quantity, window, "--kind totals {step}", expected[..expected.size - 1])
  }
}

pub fn unavailable(reason: Str) -> CommandResult {
  CommandResult { exit_code: 1, stdout: "unavailable: {reason}\n" }
}

pub fn refused(message: Str) -> CommandResult {
  CommandResult { exit_code: 2, stderr: "forecasts: {message}\n" }
}
