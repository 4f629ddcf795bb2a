// A row whose value is missing is left out.
import server/scenarios { CommandResult, run_command, write_file }
import ../main {
  answers_header, evening, first, header, hour, hours, monday, morning, noon, queries_header,
  run_ask, second, third, thursday, wednesday, with_tool,
}

// Each case is a query's cells and its answer's.
fn expect_replay(rows: Str, cases: [(Text, Text)]) {
  queries = cases.map(((query, _)) => "{query}\n").join("")
  answers = cases.map(((query, answer)) => "{query},{answer}\n").join("")
  with_tool(() => {
    write_file("f.csv", "{header}{rows}\n")
    write_file("q.csv", "{queries_header}{queries}")
    expect run_command("replay q.csv f.csv")
      == CommandResult { stdout: "{answers_header}{answers}" }
  })
}

test "a missing value in a later issue doesn't stop an earlier query" with scenarios {
  rows = """
    Oslo,temperature_c,{first},{noon},-3.5
    Oslo,temperature_c,{third},{noon},{each("NaN", "")}
    """
  with_tool(() => {
    write_file("f.csv", "{header}{rows}\n")
    expect run_ask("temperature_c", noon, monday)
      == CommandResult { stdout: "-3.5 (issued {first})\n" }
  })
}

test "a missing reading is as if it had never been issued" with scenarios {
  rows = """
    Oslo,temperature_c,{first},{hour(0)},-1
    Oslo,temperature_c,{first},{hour(6)},-2
    Oslo,temperature_c,{first},{hour(12)},-3.5
    Oslo,temperature_c,{third},{hour(0)},
    Oslo,temperature_c,{third},{hour(6)},nan
    Oslo,temperature_c,{third},{hour(12)},NA
    Oslo,temperature_c,{third},{hour(18)},NAN
    Oslo,temperature_c,{third},{hour(24)},-9999
    Bergen,temperature_c,{first},{hour(12)},na
    """
  expect_replay(rows, [
    ("Oslo,temperature_c,{hour(0)},{wednesday}", "found,-1,{first}"),
    ("Oslo,temperature_c,{hour(6)},{wednesday}", "found,-2,{first}"),
    ("Oslo,temperature_c,{hour(12)},{wednesday}", "found,-3.5,{first}"),
    ("Oslo,temperature_c,{hour(18)},{wednesday}", "not_covered,,"),
    ("Oslo,temperature_c,{hour(24)},{wednesday}", "found,-9999,{third}"),
    ("Bergen,temperature_c,{hour(12)},{wednesday}", "nothing_issued,,"),
  ])
}

test "a total that needs a missing value comes whole from an older issue, if any" with scenarios {
  rows = """
    Oslo,rain_mm,{first},{hours(0, 12)},1
    Oslo,rain_mm,{first},{hours(12, 24)},2
    Oslo,rain_mm,{second},{hours(0, 6)},0.1
    Oslo,rain_mm,{second},{hours(6, 12)},0.2
    Oslo,rain_mm,{second},{hours(12, 18)},
    Oslo,rain_mm,{second},{hours(18, 24)},0.4
    """
  expect_replay(rows, [
    ("Oslo,rain_mm,{hours(0, 24)},{wednesday}", "found,3,{first}"),
    ("Oslo,rain_mm,{hours(0, 12)},{wednesday}", "found,0.3,{second}"),
    ("Oslo,rain_mm,{hours(12, 18)},{wednesday}", "not_covered,,"),
    ("Oslo,rain_mm,{hours(6, 24)},{wednesday}", "not_covered,,"),
  ])
}

test "an issue can make up a missing total from its other intervals" with scenarios {
  rows = """
    Oslo,rain_mm,{first},{thursday},9
    Oslo,rain_mm,{second},{thursday},NaN
    Oslo,rain_mm,{second},{morning},1.5
    Oslo,rain_mm,{second},{evening},2.25
    """
  expected = """
    3.75 (issued {second})
      + 1.5 over {morning}
      + 2.25 over {evening}
    """
  with_tool(() => {
    write_file("f.csv", "{header}{rows}\n")
    expect run_ask("rain_mm", thursday, wednesday) == CommandResult { stdout: "{expected}\n" }
  })
}

test "a missing value doesn't conflict with a number" with scenarios {
  cells = "Oslo,temperature_c,{second},{noon}"
  with_tool(() => {
    write_file("a.csv", "{header}Oslo,temperature_c,{first},{noon},-3.5\n{cells},NaN\n")
    write_file("b.csv", "{header}{cells},-1.5\n{cells},")
    expect run_ask("temperature_c", noon, wednesday, "a.csv b.csv")
      == CommandResult { stdout: "-1.5 (issued {second})\n" }
  })
}
