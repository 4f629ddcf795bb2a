// These tests run the real main on a simulated machine.
import random
import shlex
import time
import server/scenarios { CommandResult, run_command, write_file }

const example: [u8] = embed "../examples/forecasts.csv"
const example_queries: [u8] = embed "../examples/queries.csv"
const header = "place,quantity,issued,valid,value\n"
const noon = "2027-01-07T12:00:00Z"
const thursday = "2027-01-07T00:00:00Z/2027-01-08T00:00:00Z"
const morning = "2027-01-07T00:00:00Z/{noon}"
const evening = "{noon}/2027-01-08T00:00:00Z"
const monday = "2027-01-04T09:00:00Z"

fn with_tool(scene: fn()) {
  scenarios.run(main, autostart: false, () => {
    write_file("f.csv", example)
    scene()
  })
}

fn run_ask(quantity: Str, valid: Str, as_of: Str, files: Str = "f.csv") -> CommandResult {
  run_command("ask {files} --place Oslo --quantity {quantity} --valid {valid} --as-of {as_of}")
}

fn unavailable(reason: Str) -> CommandResult {
  CommandResult { exit_code: 1, stdout: "unavailable: {reason}\n" }
}

fn refused(message: Str) -> CommandResult {
  CommandResult { exit_code: 2, stderr: "forecasts: {message}\n" }
}

test "ask gives a reading as it was known, before and after a correction" with scenarios {
  with_tool(() => {
    expect run_ask("temperature_c", noon, monday)
      == CommandResult { stdout: "-3.5 (issued 2027-01-04T06:00:00Z)\n" }
    expect run_ask("temperature_c", noon, "2027-01-05T09:29:59+01:00")
      == CommandResult { stdout: "-15 (issued 2027-01-05T06:00:00Z)\n" }
    expect run_ask("temperature_c", noon, "2027-01-05T09:30:00+01:00")
      == CommandResult { stdout: "-1.5 (issued 2027-01-05T08:30:00Z)\n" }
  })
}

test "ask shows how a total was built" with scenarios {
  expected = """
    3.2 (issued 2027-01-04T06:00:00Z)
      - 2.1 over 2027-01-04T06:00:00Z/2027-01-07T00:00:00Z
      + 5.3 over 2027-01-04T06:00:00Z/2027-01-08T00:00:00Z
    """
  with_tool(() => {
    expect run_ask("rain_mm", thursday, monday) == CommandResult { stdout: "{expected}\n" }
  })
}

test "ask shows terms outside the period, and numbers in their shortest form" with scenarios {
  rows = """
    Oslo,rain,{first},{hours(8, 20)},5.00012e-01
    Oslo,rain,{first},{hours(0, 4)},1.5
    Oslo,rain,{first},{hours(0, 23)},7
    Oslo,rain,{first},{hours(0, 20)},2.0
    Oslo,rain,{first},{hours(0, 4)},1.50
    """
  expected = """
    -0.000012 (issued {first})
      - 1.5 over {hours(0, 4)}
      + 2 over {hours(0, 20)}
      - 0.500012 over {hours(8, 20)}
    """
  with_tool(() => {
    write_file("f.csv", "{header}{rows}\n")
    expect run_ask("rain", hours(4, 8), hour(-24)) == CommandResult { stdout: "{expected}\n" }
  })
}

test "ask finds a total across two running totals that a later row links" with scenarios {
  rows = """
    Oslo,rain,{first},{hours(0, 6)},1
    Oslo,rain,{first},{hours(0, 12)},3
    Oslo,rain,{first},{hours(0, 3)},0.5
    Oslo,rain,{first},{hours(24, 30)},4
    Oslo,rain,{first},{hours(24, 36)},6
    Oslo,rain,{first},{hours(12, 24)},10
    """
  expected = """
    16 (issued {first})
      - 1 over {hours(0, 6)}
      + 3 over {hours(0, 12)}
      + 10 over {hours(12, 24)}
      + 4 over {hours(24, 30)}
    """
  with_tool(() => {
    write_file("f.csv", "{header}{rows}\n")
    expect run_ask("rain", hours(6, 30), hour(-24)) == CommandResult { stdout: "{expected}\n" }
  })
}

test "ask says why an answer is unavailable" with scenarios {
  with_tool(() => {
    expect run_ask(each("rain_mm", "unknown"), thursday, "2027-01-04T05:59:59Z")
      == unavailable("nothing had been issued for that place and quantity")
    expect run_ask("rain_mm", noon, noon) == unavailable("no issue had a reading for that instant")
    expect run_ask("rain_mm", "2027-01-07T00:00:00Z/{noon}", monday)
      == unavailable("no single issue had intervals that cover that period exactly")
  })
}

test "ask has no reading where two accumulations meet" with scenarios {
  with_tool(() => {
    write_file("f.csv", "{header}Oslo,rain,{first},{morning},1\nOslo,rain,{first},{evening},2\n")
    expect run_ask("rain", noon, hour(-24))
      == unavailable("no issue had a reading for that instant")
  })
}

test "a disputed total isn't taken from its parts, or from an older issue" with scenarios {
  rows = """
    Oslo,rain,{first},{thursday},9
    Oslo,rain,{second},{morning},1
    Oslo,rain,{second},{evening},2
    Oslo,rain,{second},{thursday},3
    Oslo,rain,{second},{thursday},4
    """
  with_tool(() => {
    write_file("f.csv", "{header}{rows}\n")
    expect run_ask("rain", thursday, hour(-24))
      == unavailable("the issue of {second} has two values for one valid time")
  })
}

test "a conflict between files doesn't disturb an earlier moment" with scenarios {
  with_tool(() => {
    write_file("g.csv", "{header}Oslo,temperature_c,2027-01-05T08:30:00Z,{noon},7\n")
    expect run_ask("temperature_c", noon, noon, "f.csv g.csv")
      == unavailable("the issue of 2027-01-05T08:30:00Z has two values for one valid time")
    expect run_ask("temperature_c", noon, monday, "f.csv g.csv")
      == run_ask("temperature_c", noon, monday)
  })
}

test "a bad option or file is refused with no answer" with scenarios {
  with_tool(() => {
    write_file("bad.csv", "{header},rain_mm,{monday},{noon},1\n")
    write_file("latin.csv", [u8(0xf8)])
    expect run_ask("rain_mm", noon, "2027-01-04")
      == refused("--as-of: expected a time with its zone, such as 2027-01-04T06:00:00Z")
    expect run_ask("rain_mm", "{noon}/{monday}", monday)
      == refused("--valid: a period has to end after it starts")
    expect run_ask("rain_mm", noon, monday, "x") == refused("x: no such file or folder")
    expect run_ask("rain_mm", noon, monday, "latin.csv")
      == refused("latin.csv: it isn't UTF-8 text")
    expect run_ask("rain_mm", noon, monday, "f.csv bad.csv")
      == refused("bad.csv: line 2: place: can't be blank")
    expect run_ask("rain_mm", noon, monday, "").exit_code == 2
    expect run_command("ask f.csv --place Oslo --quantity rain_mm --valid {noon}").exit_code == 2
  })
}

test "an issue time that's finer than a microsecond is refused, and not rounded" with scenarios {
  rows = """
    Oslo,rain,{first},{thursday},3
    Oslo,rain,2027-01-06T00:00:00.0000001Z,{thursday},4
    """
  with_tool(() => {
    write_file("f.csv", "{header}{rows}\n")
    expect run_ask("rain", thursday, hour(-24)) == refused(
      "f.csv: line 3: issued: a time can't be finer than a microsecond, or be a leap second"
    )
  })
}

// Taking the last would answer a query about Monday from Tuesday's issues.
test "an option that's given twice is refused" with scenarios {
  (option, value) =
    each(("--as-of", noon), ("--valid", thursday), ("--place", "Bergen"), ("--quantity", "rain_mm"))
  with_tool(() => {
    expect run_ask("temperature_c", noon, monday, "f.csv {option} {value}")
      == refused("{option} was given twice (see --help)")
  })
}

test "a blank name, as from an unset shell variable, is a bad option" with scenarios {
  with_tool(() => {
    expect run_command("ask f.csv --place= --quantity rain_mm --valid {noon} --as-of {noon}")
      == refused("--place: can't be blank (see --help)")
  })
}

test "replay answers each query at its own moment" with scenarios {
  with_tool(() => {
    write_file("q.csv", example_queries)
    expected = """
      place,quantity,valid,as_of,status,value,issued
      Oslo,rain_mm,{thursday},{monday},found,3.2,2027-01-04T06:00:00Z
      Oslo,rain_mm,{thursday},2027-01-05T09:00:00Z,found,0.3,2027-01-05T06:00:00Z
      Oslo,rain_mm,{noon},2027-01-05T09:00:00Z,not_covered,,
      Oslo,temperature_c,{noon},2027-01-03T09:00:00Z,nothing_issued,,
      """
    expect run_command("replay q.csv f.csv") == CommandResult { stdout: "{expected}\n" }
  })
}

test "replay quotes names, and names the issue that has a conflict" with scenarios {
  with_tool(() => {
    series = `"Oslo, Blindern",wind`
    write_file("g.csv", "{header}{series},{monday},{noon},1\n{series},{monday},{noon},2\n")
    write_file("q.csv", "place,quantity,valid,as_of\n{series},{noon},{noon}\n")
    expect run_command("replay q.csv g.csv").stdout.lines()[1..]
      == ["{series},{noon},{noon},conflict,,{monday}"]
  })
}

test "replay reads a spreadsheet's file, and its times to the microsecond" with scenarios {
  place = `"Oslo, Blindern"`
  forecasts = "\u{feff}value,note,valid,issued,quantity,place\r\n"
    + "-1.5,corrected,{noon},2027-01-05 09:30:00+0100,temperature_c,{place}\r\n"
    + ",,,,,\r\n"
    + "-15,,2027-01-07T13:00:00+01,{second},temperature_c,{place}"
  query = "{place},temperature_c,{noon}"
  queries = """
    as_of,place,quantity,valid
    2027-01-05T05:59:59.999999Z,{query}
    2027-01-05T08:29:59.999999Z,{query}
    2027-01-05T05:00:00-03:30,{query}
    """
  answers = """
    {query},2027-01-05T05:59:59.999999Z,nothing_issued,,
    {query},2027-01-05T08:29:59.999999Z,found,-15,{second}
    {query},2027-01-05T08:30:00Z,found,-1.5,2027-01-05T08:30:00Z
    """
  with_tool(() => {
    write_file("f.csv", forecasts)
    write_file("q.csv", "{queries}\n")
    expect run_command("replay q.csv f.csv")
      == CommandResult { stdout: "{answers_header}{answers}\n" }
  })
}

test "replay prints nothing if any query is invalid" with scenarios {
  with_tool(() => {
    write_file("q.csv", concat([example_queries, "Oslo,rain_mm,{noon},\n"]))
    expect run_command("replay q.csv f.csv") == refused(
      "q.csv: line 6: as_of: expected a time with its zone, such as 2027-01-04T06:00:00Z"
    )
    expect run_command("replay f.csv q.csv")
      == refused("f.csv: line 1: the header has no column named as_of")
  })
}

// The two commands read a query separately, one from options and the other from cells.
test "ask and replay agree on whether a query is found, unavailable or bad" with scenarios {
  var query: List<Text> = ["Oslo", "temperature_c", noon, monday]
  query[each(0..4)] = each("", " ", "\t", "Oslo ", "rain_mm", "2027-01-07", noon, thursday)
  [place, quantity, valid, as_of] = query else panic("a query has four fields")
  options = ["--place", place, "--quantity", quantity, "--valid", valid, "--as-of", as_of]
  with_tool(() => {
    write_file("q.csv", "place,quantity,valid,as_of\n{query.join(",")}\n")
    replayed = run_command("replay q.csv f.csv")
    expected = if replayed.exit_code == 2 {
      2
    } else if replayed.stdout.contains(",found,") {
      0
    } else {
      1
    }

    expect run_command("ask f.csv {shlex.join(options)}").exit_code == expected
  })
}

// The times of three issues, and a moment when all of them are out.
const first = "2027-01-04T06:00:00Z"
const second = "2027-01-05T06:00:00Z"
const third = "2027-01-06T06:00:00Z"
const wednesday = "2027-01-06T09:00:00Z"

// Returns a time on Thursday, whose hour 24 is the start of Friday.
fn hour(n: Int) -> Text { in_utc(parse_moment(noon) + (n - 12) * 1h) }

fn hours(start: Int, end: Int) -> Text { "{hour(start)}/{hour(end)}" }

test "a missing value in a later issue doesn't stop an earlier query" with scenarios {
  rows = """
    Oslo,temperature_c,{first},{noon},-3.5
    Oslo,temperature_c,{third},{noon},{each("NaN", "")}
    """
  with_tool(() => {
    write_file("f.csv", "{header}{rows}\n")
    expect run_ask("temperature_c", noon, monday)
      == CommandResult { stdout: "-3.5 (issued {first})\n" }
  })
}

test "a missing reading is as if it had never been issued" with scenarios {
  rows = """
    Oslo,temperature_c,{first},{hour(0)},-1
    Oslo,temperature_c,{first},{hour(6)},-2
    Oslo,temperature_c,{first},{hour(12)},-3.5
    Oslo,temperature_c,{third},{hour(0)},
    Oslo,temperature_c,{third},{hour(6)},nan
    Oslo,temperature_c,{third},{hour(12)},NA
    Oslo,temperature_c,{third},{hour(18)},NAN
    Oslo,temperature_c,{third},{hour(24)},-9999
    Bergen,temperature_c,{first},{hour(12)},na
    """
  expect_replay(rows, [
    ("Oslo,temperature_c,{hour(0)},{wednesday}", "found,-1,{first}"),
    ("Oslo,temperature_c,{hour(6)},{wednesday}", "found,-2,{first}"),
    ("Oslo,temperature_c,{hour(12)},{wednesday}", "found,-3.5,{first}"),
    ("Oslo,temperature_c,{hour(18)},{wednesday}", "not_covered,,"),
    ("Oslo,temperature_c,{hour(24)},{wednesday}", "found,-9999,{third}"),
    ("Bergen,temperature_c,{hour(12)},{wednesday}", "nothing_issued,,"),
  ])
}

// Each case is a query's cells and its answer's.
fn expect_replay(rows: Str, cases: [(Text, Text)]) {
  queries = cases.map(((query, _)) => "{query}\n").join("")
  answers = cases.map(((query, answer)) => "{query},{answer}\n").join("")
  with_tool(() => {
    write_file("f.csv", "{header}{rows}\n")
    write_file("q.csv", "place,quantity,valid,as_of\n{queries}")
    expect run_command("replay q.csv f.csv")
      == CommandResult { stdout: "place,quantity,valid,as_of,status,value,issued\n{answers}" }
  })
}

test "a total that needs a missing value comes whole from an older issue, if any" with scenarios {
  rows = """
    Oslo,rain_mm,{first},{hours(0, 12)},1
    Oslo,rain_mm,{first},{hours(12, 24)},2
    Oslo,rain_mm,{second},{hours(0, 6)},0.1
    Oslo,rain_mm,{second},{hours(6, 12)},0.2
    Oslo,rain_mm,{second},{hours(12, 18)},
    Oslo,rain_mm,{second},{hours(18, 24)},0.4
    """
  expect_replay(rows, [
    ("Oslo,rain_mm,{hours(0, 24)},{wednesday}", "found,3,{first}"),
    ("Oslo,rain_mm,{hours(0, 12)},{wednesday}", "found,0.3,{second}"),
    ("Oslo,rain_mm,{hours(12, 18)},{wednesday}", "not_covered,,"),
    ("Oslo,rain_mm,{hours(6, 24)},{wednesday}", "not_covered,,"),
  ])
}

test "an issue can make up a missing total from its other intervals" with scenarios {
  rows = """
    Oslo,rain_mm,{first},{thursday},9
    Oslo,rain_mm,{second},{thursday},NaN
    Oslo,rain_mm,{second},{morning},1.5
    Oslo,rain_mm,{second},{evening},2.25
    """
  expected = """
    3.75 (issued {second})
      + 1.5 over {morning}
      + 2.25 over {evening}
    """
  with_tool(() => {
    write_file("f.csv", "{header}{rows}\n")
    expect run_ask("rain_mm", thursday, wednesday) == CommandResult { stdout: "{expected}\n" }
  })
}

test "a missing value doesn't conflict with a number" with scenarios {
  cells = "Oslo,temperature_c,{second},{noon}"
  with_tool(() => {
    write_file("a.csv", "{header}Oslo,temperature_c,{first},{noon},-3.5\n{cells},NaN\n")
    write_file("b.csv", "{header}{cells},-1.5\n{cells},")
    expect run_ask("temperature_c", noon, wednesday, "a.csv b.csv")
      == CommandResult { stdout: "-1.5 (issued {second})\n" }
  })
}

test "a damaged row in a later issue still stops an earlier query" with scenarios {
  good = "{header}Oslo,temperature_c,{first},{noon},-3.5\n"
  later = "Oslo,temperature_c,{third}"
  with_tool(() => {
    write_file("f.csv", "{good}Oslo,rain_mm,{third},{hours(12, 6)},NaN\n")
    expect run_ask("temperature_c", noon, monday)
      == refused("f.csv: line 3: valid: a period has to end after it starts")

    write_file("f.csv", "{good}{later},{hour(6)},NaN\n{later},{noon},inf\n")
    expect run_ask("temperature_c", noon, monday)
      == refused("f.csv: line 4: value: expected a number, such as -3.5 or 1.2e-05")
  })
}

// Outlooks are asked for on Tuesday morning, when the third issue isn't out yet.
const tuesday = "2027-01-05T09:00:00Z"
const answers_header = "place,quantity,valid,as_of,status,value,issued\n"

fn run_outlook(quantity: Str, window: Str, options: Str) -> CommandResult {
  series = "--place Oslo --quantity {quantity}"
  run_command("outlook f.csv {series} --window {window} --as-of {tuesday} {options}")
}

// Each expected row is a valid time and its answer's cells. A replay has to give them back too.
fn expect_outlook(rows: Str, quantity: Str, window: Str, options: Str, expected: [(Text, Text)]) {
  lines = expected.map(((valid, answer)) => "Oslo,{quantity},{valid},{tuesday},{answer}\n")
  printed = CommandResult { stdout: answers_header + lines.join("") }
  with_tool(() => {
    write_file("f.csv", "{header}{rows}\n")
    expect run_outlook(quantity, window, options) == printed
    write_file("q.csv", printed.stdout)
    expect run_command("replay q.csv f.csv") == printed
  })
}

test "an outlook has a row for each reading in its window that was out" with scenarios {
  rows = """
    Oslo,temperature_c,{first},{hour(-6)},0.5
    Oslo,temperature_c,{first},{hour(0)},-1
    Oslo,temperature_c,{first},{hour(6)},-2
    Oslo,temperature_c,{first},{hour(12)},-3.5
    Oslo,temperature_c,{first},{hour(18)},-4
    Oslo,temperature_c,{first},{hour(24)},-5
    Oslo,temperature_c,{second},{hour(0)},-1.5
    Oslo,temperature_c,{second},{hour(3)},-2.25
    Oslo,temperature_c,{second},{hour(6)},NaN
    Oslo,temperature_c,{second},{hour(9)},
    Oslo,temperature_c,{second},{hour(12)},1
    Oslo,temperature_c,{second},{hour(12)},2
    Oslo,temperature_c,{second},{hours(15, 21)},7
    Oslo,temperature_c,{third},{hour(18)},9
    Oslo,temperature_c,{third},{hour(21)},8
    Bergen,temperature_c,{second},{hour(1)},4
    """
  expect_outlook(rows, "temperature_c", thursday, "--kind readings", [
    (hour(0), "found,-1.5,{second}"),
    (hour(3), "found,-2.25,{second}"),
    (hour(6), "found,-2,{first}"),
    (hour(12), "conflict,,{second}"),
    (hour(18), "found,-4,{first}"),
  ])
}

test "an outlook with no readings has one unavailable row, for its start" with scenarios {
  (row, status) = each(
    ("Oslo,temperature_c,{third},{noon},-3.5", "nothing_issued"),
    ("Oslo,temperature_c,{first},{hour(24)},-3.5", "not_covered"),
  )
  expect_outlook(row, "temperature_c", thursday, "--kind readings", [(hour(0), "{status},,")])
}

test "running totals come out as each step's amount, with a gap at each end" with scenarios {
  rows = """
    Oslo,rain_mm,{second},{second}/{hour(-6)},1.9
    Oslo,rain_mm,{second},{second}/{hour(0)},2.1
    Oslo,rain_mm,{second},{second}/{hour(6)},2.1
    Oslo,rain_mm,{second},{second}/{hour(12)},5.3
    Oslo,rain_mm,{second},{second}/{hour(18)},5.75
    Oslo,rain_mm,{second},{second}/{hour(24)},8
    """
  local_day = "2027-01-07T00:00:00+01:00/2027-01-08T00:00:00+01:00"
  expect_outlook(rows, "rain_mm", local_day, "--kind totals", [
    (hours(-1, 0), "not_covered,,"),
    (hours(0, 6), "found,0,{second}"),
    (hours(6, 12), "found,3.2,{second}"),
    (hours(12, 18), "found,0.45,{second}"),
    (hours(18, 23), "not_covered,,"),
  ])
}

test "an outlook's totals go on through a conflict, an older issue and a gap" with scenarios {
  rows = """
    Oslo,rain_mm,{first},{hours(0, 12)},1
    Oslo,rain_mm,{first},{hours(12, 24)},2
    Oslo,rain_mm,{first},{hours(36, 48)},4
    Oslo,rain_mm,{second},{hours(0, 6)},0.1
    Oslo,rain_mm,{second},{hours(6, 12)},0.2
    Oslo,rain_mm,{second},{hours(6, 12)},0.3
    Oslo,rain_mm,{second},{hours(12, 18)},NA
    Oslo,rain_mm,{second},{hours(18, 24)},0.4
    Oslo,rain_mm,{second},{hours(27, 33)},
    Oslo,rain_mm,{second},{hour(30)},6
    Oslo,rain_mm,{third},{hours(0, 3)},5
    Oslo,rain_mm,{third},{hours(24, 30)},7
    """
  expect_outlook(rows, "rain_mm", hours(0, 48), "--kind totals", [
    (hours(0, 6), "found,0.1,{second}"),
    (hours(6, 12), "conflict,,{second}"),
    (hours(12, 24), "found,2,{first}"),
    (hours(24, 36), "not_covered,,"),
    (hours(36, 48), "found,4,{first}"),
  ])
}

test "the newest issue that can total within the window decides a row's end" with scenarios {
  rows = """
    Oslo,rain_mm,{first},{hours(0, 6)},1
    Oslo,rain_mm,{first},{hours(6, 12)},2
    Oslo,rain_mm,{first},{hours(12, 18)},3
    Oslo,rain_mm,{first},{hours(18, 24)},4
    Oslo,rain_mm,{first},{hours(24, 30)},5
    Oslo,rain_mm,{second},{hours(0, 12)},1.5
    Oslo,rain_mm,{second},{hours(6, 18)},2.5
    Oslo,rain_mm,{second},{hours(12, 24)},3.5
    Oslo,rain_mm,{second},{hours(18, 30)},4.5
    Oslo,rain_mm,{second},{hours(24, 36)},5.5
    """
  expect_outlook(rows, "rain_mm", hours(0, 30), "--kind totals", [
    (hours(0, 12), "found,1.5,{second}"),
    (hours(12, 24), "found,3.5,{second}"),
    (hours(24, 30), "found,5,{first}"),
  ])
}

test "with no totals out, the whole window is one gap" with scenarios {
  (row, status) = each(
    ("Oslo,rain_mm,{third},{morning},1", "nothing_issued"),
    ("Oslo,rain_mm,{first},{noon},1", "not_covered"),
    ("Oslo,rain_mm,{first},{hours(12, 25)},1", "not_covered"),
  )
  expect_outlook(row, "rain_mm", thursday, "--kind totals", [(thursday, "{status},,")])
}

test "a fixed step gives daily totals, and cuts the last one short" with scenarios {
  rows = """
    Oslo,rain_mm,{first},{first}/{hour(0)},2
    Oslo,rain_mm,{first},{first}/{hour(24)},5
    Oslo,rain_mm,{first},{first}/{hour(48)},5.5
    Oslo,rain_mm,{first},{first}/{hour(72)},9
    Oslo,rain_mm,{first},{first}/{hour(84)},9.25
    Oslo,rain_mm,{second},{hours(0, 12)},0.1
    Oslo,rain_mm,{second},{hours(12, 24)},0.2
    Oslo,rain_mm,{second},{hours(24, 36)},7
    """
  expect_outlook(rows, "rain_mm", hours(0, 84), "--kind totals --every 24h", [
    (hours(0, 24), "found,0.3,{second}"),
    (hours(24, 48), "found,0.5,{first}"),
    (hours(48, 72), "found,3.5,{first}"),
    (hours(72, 84), "found,0.25,{first}"),
  ])
}

test "a fixed step alone chooses the readings, even unavailable ones" with scenarios {
  rows = """
    Oslo,temperature_c,{first},{hour(12)},-3.5
    Oslo,temperature_c,{first},{hour(18)},-4
    Oslo,temperature_c,{first},{hour(60)},2
    Oslo,temperature_c,{first},{hour(84)},3
    Oslo,temperature_c,{second},{hour(12)},-1.5
    Oslo,temperature_c,{third},{hour(36)},0
    """
  expect_outlook(rows, "temperature_c", hours(12, 84), "--kind readings --every 1440m", [
    (hour(12), "found,-1.5,{second}"),
    (hour(36), "not_covered,,"),
    (hour(60), "found,2,{first}"),
  ])
}

test "a step that's longer than the window gives one row, however long it is" with scenarios {
  step = each("25h", "9223372036854775807m", "{"9".repeat(40)}h")
  (kind, valid, answer) =
    each(("totals", thursday, "found,3,{first}"), ("readings", hour(0), "not_covered,,"))
  rows = "Oslo,x,{first},{morning},1\nOslo,x,{first},{evening},2"
  expect_outlook(rows, "x", thursday, "--kind {kind} --every {step}", [(valid, answer)])
}

test "a step that would give too many rows is refused, before any file is read" with scenarios {
  window = "{hour(0)}/2027-03-17T10:41:00Z"
  with_tool(() => {
    write_file("f.csv", each("{header}Oslo,x,{third},{noon},-3.5\n", "not a table"))
    expect run_outlook("x", window, "--kind {each("readings", "totals")} --every 1m")
      == refused("--every: that step would give more than 100,000 rows")
  })
}

test "an outlook refuses a bad or repeated step, and names the option" with scenarios {
  with_tool(() => {
    expect run_outlook("x", thursday, "--kind totals --every {each("0m", "1d", "-5m", "''")}")
      == refused("--every: expected minutes or hours above zero, such as 30m or 24h")
    expect run_outlook("x", thursday, "--kind totals --every 1h --every 1h")
      == refused("--every was given twice (see --help)")
  })
}

test "an outlook refuses a bad window or kind, and names the option" with scenarios {
  with_tool(() => {
    expect run_outlook("x", noon, "--kind readings")
      == refused("--window: expected a period, as START/END")
    expect run_outlook("x", "{noon}/{each(noon, monday)}", "--kind readings")
      == refused("--window: a period has to end after it starts")
    expect run_outlook("x", thursday, "--kind sums")
      == refused("--kind has to be one of readings, totals (see --help)")
    expect run_outlook("x", thursday, "") == refused("--kind is needed (see --help)")
  })
}

test "an outlook treats names, times, repeats and bad files as ask does" with scenarios {
  good = "--place Oslo --quantity x --as-of {noon}"
  mistake = each(
    "f.csv --place= --quantity x --as-of {noon}",
    "f.csv --place Oslo --quantity ' ' --as-of {noon}",
    "f.csv --place Oslo --quantity x --as-of 2027-01-04",
    "f.csv {good} --as-of {noon}",
    "f.csv missing.csv {good}",
    "f.csv bad.csv {good}",
  )
  with_tool(() => {
    write_file("bad.csv", "{header}Oslo,x,{third},{noon},inf\n")
    asked = run_command("ask {mistake} --valid {thursday}")
    expect asked.exit_code == 2 and asked.stdout == ""
    expect run_command("outlook {mistake} --window {thursday} --kind readings") == asked
  })
}

// The last expected row is the closing line. Without `--sum`, the others have to be the same.
fn expect_sum(rows: Str, quantity: Str, window: Str, step: Str, expected: [(Text, Text)]) {
  if each(true, false) {
    expect_outlook(rows, quantity, window, "--kind totals --sum {step}", expected)
  } else {
    expect_outlook(rows, quantity, window, "--kind totals {step}", expected[..expected.size - 1])
  }
}

test "a sum adds up the rows exactly, and leaves out later issues" with scenarios {
  rows = """
    Oslo,rain_mm,{first},{morning},4
    Oslo,rain_mm,{first},{evening},5
    Oslo,rain_mm,{second},{morning},0.1
    Oslo,rain_mm,{second},{evening},0.20
    Oslo,rain_mm,{third},{morning},7
    Oslo,rain_mm,{third},{evening},8
    """
  expect_sum(rows, "rain_mm", thursday, "", [
    (morning, "found,0.1,{second}"),
    (evening, "found,0.2,{second}"),
    (thursday, "found,0.3,{second}"),
  ])
}

test "a sum of fixed steps is for the whole window, in UTC" with scenarios {
  rows = """
    Oslo,rain_mm,{second},{second}/{hour(-1)},2.1
    Oslo,rain_mm,{second},{second}/{hour(11)},3
    Oslo,rain_mm,{second},{second}/{hour(23)},5.3
    Oslo,rain_mm,{second},{second}/{hour(35)},5.3
    Oslo,rain_mm,{second},{second}/{hour(47)},5.3
    Oslo,rain_mm,{second},{second}/{hour(59)},8.1
    Oslo,rain_mm,{second},{second}/{hour(71)},9
    """
  local_days = "2027-01-07T00:00:00+01:00/2027-01-09T12:00:00+01:00"
  expect_sum(rows, "rain_mm", local_days, "--every 24h", [
    (hours(-1, 23), "found,3.2,{second}"),
    (hours(23, 47), "found,0,{second}"),
    (hours(47, 59), "found,2.8,{second}"),
    (hours(-1, 59), "found,6,{second}"),
  ])
}

test "a sum is there even under a single row" with scenarios {
  line = (thursday, "found,-1.5,{second}")
  row = "Oslo,net_radiation_mj,{second},{thursday},-1.50"
  expect_sum(row, "net_radiation_mj", thursday, "", [line, line])
}

test "a gap isn't summed as if it were dry" with scenarios {
  rows = """
    Oslo,rain_mm,{second},{morning},0.1
    Oslo,rain_mm,{second},{evening},0.2
    Oslo,rain_mm,{second},{hours(24, 48)},NaN
    Oslo,rain_mm,{third},{hours(0, 48)},6
    """
  expect_sum(rows, "rain_mm", hours(0, 48), "", [
    (morning, "found,0.1,{second}"),
    (evening, "found,0.2,{second}"),
    (hours(24, 48), "not_covered,,"),
    (hours(0, 48), "not_covered,,"),
  ])
}

test "a sum that needs a disputed number is a conflict, unless there's a gap too" with scenarios {
  rows = """
    Oslo,rain_mm,{second},{morning},1
    Oslo,rain_mm,{second},{evening},2
    Oslo,rain_mm,{second},{evening},2.5
    """
  halves: List<(Text, Text)> = [(morning, "found,1,{second}"), (evening, "conflict,,{second}")]
  if each(true, false) {
    expect_sum(rows, "rain_mm", thursday, "", halves + [(thursday, "conflict,,{second}")])
  } else {
    gaps: List<(Text, Text)> = [(hours(24, 30), "not_covered,,"), (hours(0, 30), "not_covered,,")]
    expect_sum(rows, "rain_mm", hours(0, 30), "", halves + gaps)
  }
}

test "an older issue may give the sum under both a conflict and a gap" with scenarios {
  rows = """
    Oslo,rain,{first},{thursday},5
    Oslo,rain,{second},{hours(0, 6)},1
    Oslo,rain,{second},{hours(0, 6)},2
    """
  expect_sum(rows, "rain", thursday, "", [
    (hours(0, 6), "conflict,,{second}"),
    (hours(6, 24), "not_covered,,"),
    (thursday, "found,5,{first}"),
  ])
}

test "a step that doesn't fit rolling totals falls to an older issue, or is a gap" with scenarios {
  rows = """
    Oslo,rain,{second},{hours(0, 3)},6
    Oslo,rain,{second},{hours(1, 4)},9
    Oslo,rain,{second},{hours(2, 5)},12
    Oslo,rain,{second},{hours(3, 6)},15
    Oslo,rain,{first},{hours(1, 2)},0.5
    Oslo,rain,{second},{hours(0, 1)},1
    """
  expect_sum(rows, "rain", hours(0, 6), "--every 1h", [
    (hours(0, 1), "found,1,{second}"),
    (hours(1, 2), "found,0.5,{first}"),
    (hours(2, 3), "not_covered,,"),
    (hours(3, 4), "found,4,{second}"),
    (hours(4, 5), "not_covered,,"),
    (hours(5, 6), "not_covered,,"),
    (hours(0, 6), "found,21,{second}"),
  ])
}

test "a sum says so if nothing was out" with scenarios {
  rows = "Oslo,rain_mm,{third},{morning},1\nOslo,rain_mm,{third},{evening},2"
  expect_sum(rows, "rain_mm", thursday, "--every 12h", [
    (morning, "nothing_issued,,"),
    (evening, "nothing_issued,,"),
    (thursday, "nothing_issued,,"),
  ])
}

// In the next five tests, adding up the rows would mix issues, or give a line that a replay
// doesn't.

test "a sum under rows from two issues comes whole from one, or is unavailable" with scenarios {
  (older_morning, sum) = each(("1", "found,3,{first}"), ("NA", "not_covered,,"))
  rows = """
    Oslo,rain_mm,{first},{morning},{older_morning}
    Oslo,rain_mm,{first},{evening},2
    Oslo,rain_mm,{second},{morning},10
    """
  expect_sum(rows, "rain_mm", thursday, each("", "--every 12h"), [
    (morning, "found,10,{second}"),
    (evening, "found,2,{first}"),
    (thursday, sum),
  ])
}

test "a correction to one row doesn't change the sum" with scenarios {
  rows = """
    Oslo,rain,{first},{morning},1
    Oslo,rain,{first},{evening},2
    Oslo,rain,{second},{evening},40
    """
  expect_sum(rows, "rain", thursday, "", [
    (morning, "found,1,{first}"),
    (evening, "found,40,{second}"),
    (thursday, "found,3,{first}"),
  ])
}

test "a sum comes from the newest issue that covers the window, whatever the step" with scenarios {
  rows = """
    Oslo,rain_mm,{first},{morning},1
    Oslo,rain_mm,{first},{evening},2
    Oslo,rain_mm,{second},{thursday},7
    """
  expect_sum(rows, "rain_mm", thursday, "--every 12h", [
    (morning, "found,1,{first}"),
    (evening, "found,2,{first}"),
    (thursday, "found,7,{second}"),
  ])
}

test "a total that's published for the window is its sum, even if it's disputed" with scenarios {
  (repeat, sum) = each(("3.1", "found,3.1,{second}"), ("3", "conflict,,{second}"))
  rows = """
    Oslo,rain_mm,{second},{morning},1
    Oslo,rain_mm,{second},{evening},2
    Oslo,rain_mm,{second},{thursday},3.1
    Oslo,rain_mm,{second},{thursday},{repeat}
    """
  expect_sum(rows, "rain_mm", thursday, "", [
    (morning, "found,1,{second}"),
    (evening, "found,2,{second}"),
    (thursday, sum),
  ])
}

test "a sum is found under unavailable rows that it doesn't need" with scenarios {
  rows = """
    Oslo,rain_mm,{second},{morning},1
    Oslo,rain_mm,{second},{morning},2
    Oslo,rain_mm,{second},{thursday},5
    """
  (split, answer) = each((12, "conflict,,{second}"), (13, "not_covered,,"))
  expect_sum(rows, "rain_mm", thursday, "--every {split}h", [
    (hours(0, split), answer),
    (hours(split, 24), answer),
    (thursday, "found,5,{second}"),
  ])
}

test "a sum of readings, or a repeated one, is refused before any file is read" with scenarios {
  with_tool(() => {
    write_file("f.csv", each("{header}Oslo,x,{second},{noon},-3.5\n", "not a table"))
    expect run_outlook("x", thursday, "--kind readings --sum {each("", "--every 1h")}")
      == refused("--sum: only totals can be added up, and not readings")
    expect run_outlook("x", thursday, "--kind totals --sum --sum")
      == refused("--sum was given twice (see --help)")
    expect run_outlook("x", thursday, "--kind totals --sum=true")
      == refused("--sum doesn't take a value (see --help)")
  })
}

test "the help lists --sum, and doesn't say that it can be repeated" with scenarios {
  help = """
    usage: forecasts outlook [options] FORECASTS...
    list all that was forecast for a window, as CSV
      --place NAME        (required)
      --quantity NAME     (required)
      --window START/END  the period to list, which doesn't include its end (required)
      --as-of TIME        ignore everything that was issued after this time (required)
      --kind NAME         whether to list values at instants, or over periods (one of readings, totals) (required)
      --every STEP        give a row for each step from the window's start, such as 30m or 24h
      --sum               end with a line for the whole window's total, from a single issue
      -h, --help
    """
  with_tool(() => {
    expect run_command("outlook --help") == CommandResult { stdout: "{help}\n" }
  })
}

// The rest tries drawn files. What's expected is worked out from the drawn moments, and never from
// their text, so a time that's misread can't be misread on both sides.

// Each issue gives a reading at noon and the two halves of Thursday. Any of them may be missing.
data DrawnIssue { issued: Moment, reading: Int?, morning: Int?, evening: Int? }

fn DrawnIssue.total(self) -> Int? { (try @morning) + (try @evening) }

fn DrawnIssue.has_a_number(self) -> Bool { (@reading else @morning else @evening) is not none }

// These are around the start of 2027. Many are a microsecond apart, and many are as far apart as
// two time zones are.
fn draw_moment(edit rng: random.Rng) -> Moment {
  fractions = [-1us, 0us, 1us, 10us, 100ms, 999_999us]
  Moment.from_seconds(1_798_761_600) + (rng.below(5) - 2) * 30m + fractions[rng.below(6)]
}

// Spells a moment with a drawn offset, and a drawn count of zeros after its fraction.
fn spell(moment: Moment, edit rng: random.Rng) -> Text {
  minutes = if rng.below(2) == 0 { (rng.below(5) - 2) * 30 } else { rng.below(2879) - 1439 }
  sign = if minutes < 0 { "-" } else { "+" }
  offset = "{sign}{(minutes.abs() / 60).zero_pad(2)}:{(minutes.abs() % 60).zero_pad(2)}"
  local = time.Timestamp.of(moment + minutes * 1m).format_fixed(6).trim_suffix("Z")
  short = local.without_trailing_zeros()
  zeros = if short.has('.') { "0".repeat(rng.below(6)) } else { "" }
  short + zeros + if minutes == 0 and rng.below(2) == 0 { "Z" } else { offset }
}

fn draw_number(edit rng: random.Rng) -> Int? {
  if rng.below(4) == 0 { none } else { rng.below(1000) }
}

fn spell_value(number: Int?, edit rng: random.Rng) -> Text {
  if number is some(n) { return "{n}" }
  ["", "\"\"", "NaN", "nan", "NAN", "NA", "na", "nA"][rng.below(8)]
}

fn draw_issues(edit rng: random.Rng) -> List<DrawnIssue> {
  var issues = List<DrawnIssue>()
  for _ in 0..rng.below(12) {
    issued = draw_moment(edit rng)
    if issues.any(issue => issue.issued == issued) { continue }
    issues.push(DrawnIssue {
      issued,
      reading: draw_number(edit rng),
      morning: draw_number(edit rng),
      evening: draw_number(edit rng),
    })
  }

  issues
}

// Deals the rows out to a.csv and b.csv in a drawn order. Some come twice, spelled another way.
fn write_issues(issues: [DrawnIssue], edit rng: random.Rng) {
  var rows = List<Text>()
  for issue in issues {
    for (valid, n) in [(noon, issue.reading), (morning, issue.morning), (evening, issue.evening)] {
      for _ in 0..=rng.below(2) {
        rows.push("Oslo,x,{spell(issue.issued, edit rng)},{valid},{spell_value(n, edit rng)}\n")
      }
    }
  }

  rng.shuffle(edit rows)
  split = rng.below(rows.size + 1)
  write_file("a.csv", header + rows[..split].join(""))
  write_file("b.csv", header + rows[split..].join(""))
}

type Expected = found(number: Int, issued: Moment) | not_covered | nothing_issued

fn expected_by(issues: [DrawnIssue], as_of: Moment, number_in: fn(DrawnIssue) -> Int?) -> Expected {
  known = issues.filter(issue => issue.issued <= as_of and issue.has_a_number())
  for issue in reverse known.sorted_by(issue => issue.issued) {
    if number_in(issue) is some(number) { return :found(number, issue.issued) }
  }

  if known.is_empty() { :nothing_issued } else { :not_covered }
}

fn in_utc(moment: Moment) -> Text { "{time.Timestamp.of(moment)}" }

test "replay only sees what was out, however times are spelled" (seed: u32) with scenarios {
  var rng = random.new(u64(seed))
  issues = draw_issues(edit rng)
  var queries = "place,quantity,valid,as_of\n"
  var expected = "place,quantity,valid,as_of,status,value,issued\n"
  for _ in 0..12 {
    as_of = draw_moment(edit rng)
    for valid in [noon, thursday] {
      queries.add("Oslo,x,{valid},{spell(as_of, edit rng)}\n")
      outcome = expected_by(issues, as_of, issue => {
        if valid == noon { issue.reading } else { issue.total() }
      })

      answer = match outcome {
        :found(number, issued) => "found,{number},{in_utc(issued)}"
        :not_covered => "not_covered,,"
        :nothing_issued => "nothing_issued,,"
      }

      expected.add("Oslo,x,{valid},{in_utc(as_of)},{answer}\n")
    }
  }

  with_tool(() => {
    write_file("q.csv", queries)
    write_issues(issues, edit rng)
    expect run_command("replay q.csv a.csv b.csv") == CommandResult { stdout: expected }
  })
}

test "ask only sees what was out, however times are spelled" (seed: u32) with scenarios {
  var rng = random.new(u64(seed))
  issues = draw_issues(edit rng)
  with_tool(() => {
    write_issues(issues, edit rng)
    for _ in 0..4 {
      as_of = draw_moment(edit rng)
      expected = match expected_by(issues, as_of, issue => issue.reading) {
        :found(number, issued) => CommandResult { stdout: "{number} (issued {in_utc(issued)})\n" }
        :not_covered => unavailable("no issue had a reading for that instant")
        :nothing_issued => unavailable("nothing had been issued for that place and quantity")
      }

      expect run_ask("x", noon, spell(as_of, edit rng), "a.csv b.csv") == expected
    }
  })
}

// These are few, so that drawn rows often meet, conflict, or make up a total in several ways.
fn valid_times() -> List<Text> {
  [hour(0), noon, hours(0, 6), hours(6, 12), hours(6, 24), morning, evening, thursday]
}

fn draw_row(issued: Moment, number: Int?, edit rng: random.Rng) -> Text {
  series = ["Oslo,x", "Oslo,x", "Oslo,x", "Bergen,x"][rng.below(4)]
  valid = rng.choice(valid_times()) else panic("there are valid times")
  "{series},{spell(issued, edit rng)},{valid},{spell_value(number, edit rng)}\n"
}

// Returns all that the commands say of every valid time, as of Monday.
fn everything_said(rows: [Text]) -> List<CommandResult> {
  queries = valid_times().map(valid => "Oslo,x,{valid},{monday}\nBergen,x,{valid},{monday}\n")
  write_file("f.csv", header + rows.join(""))
  write_file("q.csv", "place,quantity,valid,as_of\n" + queries.join(""))
  outlook = "outlook f.csv --place Oslo --quantity x --window {thursday} --as-of {monday}"
  [run_command("replay q.csv f.csv")]
    + valid_times().map(valid => run_ask("x", valid, monday))
    + Kind.all.map(kind => run_command("{outlook} --kind {kind.name}"))
    + [run_command("{outlook} --kind totals --sum")]
}

test "adding missing values or later issues changes nothing printed" (seed: u32) with scenarios {
  var rng = random.new(u64(seed))
  by_monday = [-1h, -1us, 0us].map(offset => parse_moment(monday) + offset)
  after_monday = [1us, 1h, 48h].map(offset => parse_moment(monday) + offset)
  known = List.filled_by(rng.below(16), _ => {
    draw_row(by_monday[rng.below(3)], rng.below(4), edit rng)
  })

  missing = List.filled_by(rng.below(16), _ => {
    draw_row((by_monday + after_monday)[rng.below(6)], none, edit rng)
  })

  later = List.filled_by(rng.below(16), _ => {
    draw_row(after_monday[rng.below(3)], draw_number(edit rng), edit rng)
  })

  with_tool(() => {
    expected = everything_said(known)
    expect expected.all(said => said.exit_code <= 1 and said.stderr == "")
    for added in [missing, later] {
      var rows = known + added
      rng.shuffle(edit rows)
      expect everything_said(rows) == expected
    }
  })
}

// These are around noon. Some are a microsecond apart.
fn draw_period(edit rng: random.Rng) -> (Moment, Moment) {
  var moments = List.filled_by(12, n => parse_moment(noon) + (n / 2) * 50m + (n % 2) * 1us)
  rng.shuffle(edit moments)
  (min(moments[0], moments[1]), max(moments[0], moments[1]))
}

test "drawn outlooks fill their window, and replay to the same text" (seed: u32) with scenarios {
  var rng = random.new(u64(seed))
  as_of = spell(draw_moment(edit rng), edit rng)
  rows = List.filled_by(rng.below(40), _ => {
    issued = [first, in_utc(draw_moment(edit rng)), "2026-12-01T00:00:00Z"][rng.below(3)]
    (from, to) = draw_period(edit rng)
    valid = spell(from, edit rng) + if rng.below(4) == 0 { "" } else { "/{spell(to, edit rng)}" }
    "Oslo,x,{issued},{valid},{spell_value(draw_number(edit rng), edit rng)}\n"
  })

  (start, end) = draw_period(edit rng)
  window = "{spell(start, edit rng)}/{spell(end, edit rng)}"
  outlook = "outlook f.csv --place Oslo --quantity x --window {window} --as-of {as_of}"
  with_tool(() => {
    write_file("f.csv", header + rows.join(""))
    for kind in Kind.all {
      for step in ["", "--every {1 + rng.below(12)}0m"] {
        printed = run_command("{outlook} --kind {kind.name} {step}")
        write_file("q.csv", printed.stdout)
        expect printed.exit_code == 0 and run_command("replay q.csv f.csv") == printed
        if kind == :readings { continue }
        expect_to_fill(printed.stdout, start, end)

        // The sum adds one line, which is for the whole window and replays too.
        summed = run_command("{outlook} --kind totals {step} --sum")
        write_file("q.csv", "{printed.stdout}Oslo,x,{window},{as_of},,,\n")
        expect summed.exit_code == 0 and summed.stdout.starts_with(printed.stdout)
        expect run_command("replay q.csv f.csv") == summed
      }
    }
  })
}

fn expect_to_fill(printed: Str, start: Moment, end: Moment) {
  var reached = start
  for line in printed.lines()[1..] {
    :over(period) = parse_valid_time(line.split(',').list()[2]) else panic("a total has a period")
    expect period.start == reached
    reached = period.end
  }

  expect reached == end
}

test "an outlook replays to the same text, whatever its names hold" with scenarios {
  name = each("Oslo, Blindern", `"Oslo"`, " Oslo ", "a\nb", "a\r\nb", "a\r", "=1", "#", "\u{feff}ø")
  cell = "\"{name.replace("\"", "\"\"")}\""
  names = shlex.join(["--place", name, "--quantity", name])
  with_tool(() => {
    write_file("f.csv", "{header}{cell},{cell},{first},{morning},1\n")
    printed = run_command("outlook f.csv {names} --window {thursday} --as-of {noon} --kind totals")
    write_file("q.csv", printed.stdout)
    expect printed.stdout.contains(",found,1,") and run_command("replay q.csv f.csv") == printed
  })
}

test "a saved outlook doesn't hide a value that was mended since" with scenarios {
  halves = "{header}Oslo,rain,{first},{morning},1\nOslo,rain,{first},{evening},"
  with_tool(() => {
    write_file("f.csv", "{halves}2\n")
    write_file("thursday.csv", run_outlook("rain", thursday, "--kind totals --sum").stdout)
    write_file("f.csv", "{halves}20\n")
    expect run_ask("rain", thursday, tuesday, "f.csv thursday.csv")
      == refused_answers("thursday.csv")
    expect run_command("replay thursday.csv f.csv").stdout.ends_with(",found,21,{first}\n")
  })
}

test "no command loads what replay or outlook printed" (seed: u32) with scenarios {
  var rng = random.new(u64(seed))
  rows = List.filled_by(rng.below(16), _ => draw_row(parse_moment(first), 1, edit rng))
  outlook = "--place Oslo --quantity x --window {thursday} --as-of {monday} --kind"
  printers = ["replay q.csv f.csv", "replay empty.csv f.csv"]
    + ["readings", "totals", "totals --sum", "totals --every 12h"].map(kind => {
      "outlook f.csv {outlook} {kind}"
    })

  files = ["saved.csv", "f.csv saved.csv", "saved.csv f.csv"][rng.below(3)]
  with_tool(() => {
    write_file("f.csv", header + rows.join(""))
    write_file("q.csv", "place,quantity,valid,as_of\nOslo,x,{thursday},{monday}\n")
    write_file("empty.csv", "place,quantity,valid,as_of\n")
    write_file("saved.csv", run_command(printers[rng.below(printers.size)]).stdout)
    expect run_ask("x", thursday, monday, files) == refused_answers("saved.csv")
    expect run_command("replay saved.csv {files}") == refused_answers("saved.csv")
    expect run_command("outlook {files} {outlook} totals") == refused_answers("saved.csv")
  })
}

test "saved answers serve as queries, and as_of or status alone is ignored" with scenarios {
  before = answers_header
    + "Oslo,rain,{morning},{tuesday},found,1,{first}\n"
    + "Oslo,rain,{evening},{tuesday},found,2,{first}\n"
    + "Oslo,rain,{thursday},{tuesday},found,3,{first}\n"
  after = before.replace("found,2,", "found,20,").replace("found,3,", "found,21,")
  with_tool(() => {
    write_file("thursday.csv", before)
    write_file("a.csv", "status,{header}found,Oslo,rain,{first},{morning},1\n")
    write_file("b.csv", "as_of,Status,{header}{tuesday},final,Oslo,rain,{first},{evening},20\n")
    expect run_command("replay thursday.csv a.csv b.csv") == CommandResult { stdout: after }
  })
}

fn refused_answers(file: Str) -> CommandResult {
  refused(
    "{file}: line 1: the header has as_of and status, so it holds saved answers, not forecasts"
  )
}
