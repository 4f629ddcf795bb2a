// These tests run the real main on a simulated machine.
import server/scenarios { CommandResult, run_command, write_file }

const example: [u8] = embed "../examples/forecasts.csv"
const example_queries: [u8] = embed "../examples/queries.csv"
const header = "place,quantity,issued,valid,value\n"
const noon = "2027-01-07T12:00:00Z"
const thursday = "2027-01-07T00:00:00Z/2027-01-08T00:00:00Z"
const monday = "2027-01-04T09:00:00Z"

fn with_tool(scene: fn()) {
  scenarios.run(main, autostart: false, () => {
    write_file("f.csv", example)
    scene()
  })
}

fn run_ask(quantity: Str, valid: Str, as_of: Str, files: Str = "f.csv") -> CommandResult {
  run_command("ask {files} --place Oslo --quantity {quantity} --valid {valid} --as-of {as_of}")
}

fn unavailable(reason: Str) -> CommandResult {
  CommandResult { exit_code: 1, stdout: "unavailable: {reason}\n" }
}

fn refused(message: Str) -> CommandResult {
  CommandResult { exit_code: 2, stderr: "forecasts: {message}\n" }
}

test "ask gives a reading as it was known, before and after a correction" with scenarios {
  with_tool(() => {
    expect run_ask("temperature_c", noon, monday)
      == CommandResult { stdout: "-3.5 (issued 2027-01-04T06:00:00Z)\n" }
    expect run_ask("temperature_c", noon, "2027-01-05T09:29:59+01:00")
      == CommandResult { stdout: "-15 (issued 2027-01-05T06:00:00Z)\n" }
    expect run_ask("temperature_c", noon, "2027-01-05T09:30:00+01:00")
      == CommandResult { stdout: "-1.5 (issued 2027-01-05T08:30:00Z)\n" }
  })
}

test "ask shows how a total was built" with scenarios {
  expected = """
    3.2 (issued 2027-01-04T06:00:00Z)
      - 2.1 over 2027-01-04T06:00:00Z/2027-01-07T00:00:00Z
      + 5.3 over 2027-01-04T06:00:00Z/2027-01-08T00:00:00Z
    """
  with_tool(() => {
    expect run_ask("rain_mm", thursday, monday) == CommandResult { stdout: "{expected}\n" }
  })
}

test "ask says why an answer is unavailable" with scenarios {
  with_tool(() => {
    expect run_ask(each("rain_mm", "unknown"), thursday, "2027-01-04T05:59:59Z")
      == unavailable("nothing had been issued for that place and quantity")
    expect run_ask("rain_mm", noon, noon) == unavailable("no issue had a reading for that instant")
    expect run_ask("rain_mm", "2027-01-07T00:00:00Z/{noon}", monday)
      == unavailable("no single issue had intervals that cover that period exactly")
  })
}

test "a conflict between files doesn't disturb an earlier moment" with scenarios {
  with_tool(() => {
    write_file("g.csv", "{header}Oslo,temperature_c,2027-01-05T08:30:00Z,{noon},7\n")
    expect run_ask("temperature_c", noon, noon, "f.csv g.csv")
      == unavailable("the issue of 2027-01-05T08:30:00Z has two values for one valid time")
    expect run_ask("temperature_c", noon, monday, "f.csv g.csv")
      == run_ask("temperature_c", noon, monday)
  })
}

test "a bad option or file is refused with no answer" with scenarios {
  with_tool(() => {
    write_file("bad.csv", "{header},rain_mm,{monday},{noon},1\n")
    write_file("latin.csv", [u8(0xf8)])
    expect run_ask("rain_mm", noon, "2027-01-04")
      == refused("--as-of: expected a time with its zone, such as 2027-01-04T06:00:00Z")
    expect run_ask("rain_mm", "{noon}/{monday}", monday)
      == refused("--valid: a period has to end after it starts")
    expect run_ask("rain_mm", noon, monday, "x") == refused("x: no such file or folder")
    expect run_ask("rain_mm", noon, monday, "latin.csv")
      == refused("latin.csv: it isn't UTF-8 text")
    expect run_ask("rain_mm", noon, monday, "f.csv bad.csv")
      == refused("bad.csv: line 2: place: can't be blank")
    expect run_ask("rain_mm", noon, monday, "").exit_code == 2
    expect run_command("ask f.csv --place Oslo --quantity rain_mm --valid {noon}").exit_code == 2
  })
}

test "replay answers each query at its own moment" with scenarios {
  with_tool(() => {
    write_file("q.csv", example_queries)
    expected = """
      place,quantity,valid,as_of,status,value,issued
      Oslo,rain_mm,{thursday},{monday},found,3.2,2027-01-04T06:00:00Z
      Oslo,rain_mm,{thursday},2027-01-05T09:00:00Z,found,0.3,2027-01-05T06:00:00Z
      Oslo,rain_mm,{noon},2027-01-05T09:00:00Z,not_covered,,
      Oslo,temperature_c,{noon},2027-01-03T09:00:00Z,nothing_issued,,
      """
    expect run_command("replay q.csv f.csv") == CommandResult { stdout: "{expected}\n" }
  })
}

test "replay quotes names, and names the issue that has a conflict" with scenarios {
  with_tool(() => {
    series = `"Oslo, Blindern",wind`
    write_file("g.csv", "{header}{series},{monday},{noon},1\n{series},{monday},{noon},2\n")
    write_file("q.csv", "place,quantity,valid,as_of\n{series},{noon},{noon}\n")
    expect run_command("replay q.csv g.csv").stdout.lines()[1..]
      == ["{series},{noon},{noon},conflict,,{monday}"]
  })
}

test "replay prints nothing if any query is invalid" with scenarios {
  with_tool(() => {
    write_file("q.csv", concat([example_queries, "Oslo,rain_mm,{noon},\n"]))
    expect run_command("replay q.csv f.csv") == refused(
      "q.csv: line 6: as_of: expected a time with its zone, such as 2027-01-04T06:00:00Z"
    )
    expect run_command("replay f.csv q.csv")
      == refused("f.csv: line 1: the header has no column named as_of")
  })
}
