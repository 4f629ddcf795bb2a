// What `replay` prints.
import shlex
import server/scenarios { CommandResult, run_command, write_file }
import ../main {
  answers_header, header, monday, noon, queries_header, refused, second, thursday, with_tool,
}

const example_queries: [u8] = embed "../../examples/queries.csv"

test "replay answers each query at its own moment" with scenarios {
  with_tool(() => {
    write_file("q.csv", example_queries)
    expected = """
      Oslo,rain_mm,{thursday},{monday},found,3.2,2027-01-04T06:00:00Z
      Oslo,rain_mm,{thursday},2027-01-05T09:00:00Z,found,0.3,2027-01-05T06:00:00Z
      Oslo,rain_mm,{noon},2027-01-05T09:00:00Z,not_covered,,
      Oslo,temperature_c,{noon},2027-01-03T09:00:00Z,nothing_issued,,
      """
    expect run_command("replay q.csv f.csv")
      == CommandResult { stdout: "{answers_header}{expected}\n" }
  })
}

test "replay quotes names, and names the issue that has a conflict" with scenarios {
  with_tool(() => {
    series = `"Oslo, Blindern",wind`
    write_file("g.csv", "{header}{series},{monday},{noon},1\n{series},{monday},{noon},2\n")
    write_file("q.csv", "{queries_header}{series},{noon},{noon}\n")
    expect run_command("replay q.csv g.csv").stdout.lines()[1..]
      == ["{series},{noon},{noon},conflict,,{monday}"]
  })
}

test "replay reads a spreadsheet's file, and its times to the microsecond" with scenarios {
  place = `"Oslo, Blindern"`
  forecasts = "\u{feff}value,note,valid,issued,quantity,place\r\n"
    + "-1.5,corrected,{noon},2027-01-05 09:30:00+0100,temperature_c,{place}\r\n"
    + ",,,,,\r\n"
    + "-15,,2027-01-07T13:00:00+01,{second},temperature_c,{place}"
  query = "{place},temperature_c,{noon}"
  queries = """
    as_of,place,quantity,valid
    2027-01-05T05:59:59.999999Z,{query}
    2027-01-05T08:29:59.999999Z,{query}
    2027-01-05T05:00:00-03:30,{query}
    """
  answers = """
    {query},2027-01-05T05:59:59.999999Z,nothing_issued,,
    {query},2027-01-05T08:29:59.999999Z,found,-15,{second}
    {query},2027-01-05T08:30:00Z,found,-1.5,2027-01-05T08:30:00Z
    """
  with_tool(() => {
    write_file("f.csv", forecasts)
    write_file("q.csv", "{queries}\n")
    expect run_command("replay q.csv f.csv")
      == CommandResult { stdout: "{answers_header}{answers}\n" }
  })
}

test "replay prints nothing if any query is invalid" with scenarios {
  with_tool(() => {
    write_file("q.csv", concat([example_queries, "Oslo,rain_mm,{noon},\n"]))
    expect run_command("replay q.csv f.csv") == refused(
      "q.csv: line 6: as_of: expected a time with its zone, such as 2027-01-04T06:00:00Z"
    )
    expect run_command("replay f.csv q.csv")
      == refused("f.csv: line 1: the header has no column named as_of")
  })
}

// The two commands read a query separately, one from options and the other from cells.
test "ask and replay agree on whether a query is found, unavailable or bad" with scenarios {
  var query: List<Text> = ["Oslo", "temperature_c", noon, monday]
  query[each(0..4)] = each("", " ", "\t", "Oslo ", "rain_mm", "2027-01-07", noon, thursday)
  [place, quantity, valid, as_of] = query else panic("a query has four fields")
  options = ["--place", place, "--quantity", quantity, "--valid", valid, "--as-of", as_of]
  with_tool(() => {
    write_file("q.csv", "{queries_header}{query.join(",")}\n")
    replayed = run_command("replay q.csv f.csv")
    expected = if replayed.exit_code == 2 {
      2
    } else if replayed.stdout.contains(",found,") {
      0
    } else {
      1
    }

    expect run_command("ask f.csv {shlex.join(options)}").exit_code == expected
  })
}
