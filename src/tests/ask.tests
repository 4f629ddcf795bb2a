// What `ask` prints.
import server/scenarios { CommandResult, write_file }
import ../main {
  evening, first, header, hour, hours, monday, morning, noon, run_ask, second, thursday,
  unavailable, with_tool,
}

test "ask gives a reading as it was known, before and after a correction" with scenarios {
  with_tool(() => {
    expect run_ask("temperature_c", noon, monday)
      == CommandResult { stdout: "-3.5 (issued 2027-01-04T06:00:00Z)\n" }
    expect run_ask("temperature_c", noon, "2027-01-05T09:29:59+01:00")
      == CommandResult { stdout: "-15 (issued 2027-01-05T06:00:00Z)\n" }
    expect run_ask("temperature_c", noon, "2027-01-05T09:30:00+01:00")
      == CommandResult { stdout: "-1.5 (issued 2027-01-05T08:30:00Z)\n" }
  })
}

test "ask shows how a total was built" with scenarios {
  expected = """
    3.2 (issued 2027-01-04T06:00:00Z)
      - 2.1 over 2027-01-04T06:00:00Z/2027-01-07T00:00:00Z
      + 5.3 over 2027-01-04T06:00:00Z/2027-01-08T00:00:00Z
    """
  with_tool(() => {
    expect run_ask("rain_mm", thursday, monday) == CommandResult { stdout: "{expected}\n" }
  })
}

test "ask shows terms outside the period, and numbers in their shortest form" with scenarios {
  rows = """
    Oslo,rain,{first},{hours(8, 20)},5.00012e-01
    Oslo,rain,{first},{hours(0, 4)},1.5
    Oslo,rain,{first},{hours(0, 23)},7
    Oslo,rain,{first},{hours(0, 20)},2.0
    Oslo,rain,{first},{hours(0, 4)},1.50
    """
  expected = """
    -0.000012 (issued {first})
      - 1.5 over {hours(0, 4)}
      + 2 over {hours(0, 20)}
      - 0.500012 over {hours(8, 20)}
    """
  with_tool(() => {
    write_file("f.csv", "{header}{rows}\n")
    expect run_ask("rain", hours(4, 8), hour(-24)) == CommandResult { stdout: "{expected}\n" }
  })
}

test "ask finds a total across two running totals that a later row links" with scenarios {
  rows = """
    Oslo,rain,{first},{hours(0, 6)},1
    Oslo,rain,{first},{hours(0, 12)},3
    Oslo,rain,{first},{hours(0, 3)},0.5
    Oslo,rain,{first},{hours(24, 30)},4
    Oslo,rain,{first},{hours(24, 36)},6
    Oslo,rain,{first},{hours(12, 24)},10
    """
  expected = """
    16 (issued {first})
      - 1 over {hours(0, 6)}
      + 3 over {hours(0, 12)}
      + 10 over {hours(12, 24)}
      + 4 over {hours(24, 30)}
    """
  with_tool(() => {
    write_file("f.csv", "{header}{rows}\n")
    expect run_ask("rain", hours(6, 30), hour(-24)) == CommandResult { stdout: "{expected}\n" }
  })
}

test "ask says why an answer is unavailable" with scenarios {
  with_tool(() => {
    expect run_ask(each("rain_mm", "unknown"), thursday, "2027-01-04T05:59:59Z")
      == unavailable("nothing had been issued for that place and quantity")
    expect run_ask("rain_mm", noon, noon) == unavailable("no issue had a reading for that instant")
    expect run_ask("rain_mm", "2027-01-07T00:00:00Z/{noon}", monday)
      == unavailable("no single issue had intervals that cover that period exactly")
  })
}

test "ask has no reading where two accumulations meet" with scenarios {
  with_tool(() => {
    write_file("f.csv", "{header}Oslo,rain,{first},{morning},1\nOslo,rain,{first},{evening},2\n")
    expect run_ask("rain", noon, hour(-24))
      == unavailable("no issue had a reading for that instant")
  })
}

test "a disputed total isn't taken from its parts, or from an older issue" with scenarios {
  rows = """
    Oslo,rain,{first},{thursday},9
    Oslo,rain,{second},{morning},1
    Oslo,rain,{second},{evening},2
    Oslo,rain,{second},{thursday},3
    Oslo,rain,{second},{thursday},4
    """
  with_tool(() => {
    write_file("f.csv", "{header}{rows}\n")
    expect run_ask("rain", thursday, hour(-24))
      == unavailable("the issue of {second} has two values for one valid time")
  })
}

test "a conflict between files doesn't disturb an earlier moment" with scenarios {
  with_tool(() => {
    write_file("g.csv", "{header}Oslo,temperature_c,2027-01-05T08:30:00Z,{noon},7\n")
    expect run_ask("temperature_c", noon, noon, "f.csv g.csv")
      == unavailable("the issue of 2027-01-05T08:30:00Z has two values for one valid time")
    expect run_ask("temperature_c", noon, monday, "f.csv g.csv")
      == run_ask("temperature_c", noon, monday)
  })
}
