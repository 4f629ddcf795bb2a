// The closing line that `--sum` adds to an outlook.
import server/scenarios { CommandResult, run_command, write_file }
import ../main {
  answers_header, evening, expect_sum, first, header, hour, hours, morning, noon, refused,
  run_outlook, second, third, thursday, tuesday, with_tool,
}

test "a sum adds up the rows exactly, and leaves out later issues" with scenarios {
  rows = """
    Oslo,rain_mm,{first},{morning},4
    Oslo,rain_mm,{first},{evening},5
    Oslo,rain_mm,{second},{morning},0.1
    Oslo,rain_mm,{second},{evening},0.20
    Oslo,rain_mm,{third},{morning},7
    Oslo,rain_mm,{third},{evening},8
    """
  expect_sum(rows, "rain_mm", thursday, "", [
    (morning, "found,0.1,{second}"),
    (evening, "found,0.2,{second}"),
    (thursday, "found,0.3,{second}"),
  ])
}

test "a sum of fixed steps is for the whole window, in UTC" with scenarios {
  rows = """
    Oslo,rain_mm,{second},{second}/{hour(-1)},2.1
    Oslo,rain_mm,{second},{second}/{hour(11)},3
    Oslo,rain_mm,{second},{second}/{hour(23)},5.3
    Oslo,rain_mm,{second},{second}/{hour(35)},5.3
    Oslo,rain_mm,{second},{second}/{hour(47)},5.3
    Oslo,rain_mm,{second},{second}/{hour(59)},8.1
    Oslo,rain_mm,{second},{second}/{hour(71)},9
    """
  local_days = "2027-01-07T00:00:00+01:00/2027-01-09T12:00:00+01:00"
  expect_sum(rows, "rain_mm", local_days, "--every 24h", [
    (hours(-1, 23), "found,3.2,{second}"),
    (hours(23, 47), "found,0,{second}"),
    (hours(47, 59), "found,2.8,{second}"),
    (hours(-1, 59), "found,6,{second}"),
  ])
}

test "a sum is there even under a single row" with scenarios {
  line = (thursday, "found,-1.5,{second}")
  row = "Oslo,net_radiation_mj,{second},{thursday},-1.50"
  expect_sum(row, "net_radiation_mj", thursday, "", [line, line])
}

test "a gap isn't summed as if it were dry" with scenarios {
  rows = """
    Oslo,rain_mm,{second},{morning},0.1
    Oslo,rain_mm,{second},{evening},0.2
    Oslo,rain_mm,{second},{hours(24, 48)},NaN
    Oslo,rain_mm,{third},{hours(0, 48)},6
    """
  expect_sum(rows, "rain_mm", hours(0, 48), "", [
    (morning, "found,0.1,{second}"),
    (evening, "found,0.2,{second}"),
    (hours(24, 48), "not_covered,,"),
    (hours(0, 48), "not_covered,,"),
  ])
}

test "a sum that needs a disputed number is a conflict, unless there's a gap too" with scenarios {
  rows = """
    Oslo,rain_mm,{second},{morning},1
    Oslo,rain_mm,{second},{evening},2
    Oslo,rain_mm,{second},{evening},2.5
    """
  halves: List<(Text, Text)> = [(morning, "found,1,{second}"), (evening, "conflict,,{second}")]
  if each(true, false) {
    expect_sum(rows, "rain_mm", thursday, "", halves + [(thursday, "conflict,,{second}")])
  } else {
    gaps: List<(Text, Text)> = [(hours(24, 30), "not_covered,,"), (hours(0, 30), "not_covered,,")]
    expect_sum(rows, "rain_mm", hours(0, 30), "", halves + gaps)
  }
}

test "an older issue may give the sum under both a conflict and a gap" with scenarios {
  rows = """
    Oslo,rain,{first},{thursday},5
    Oslo,rain,{second},{hours(0, 6)},1
    Oslo,rain,{second},{hours(0, 6)},2
    """
  expect_sum(rows, "rain", thursday, "", [
    (hours(0, 6), "conflict,,{second}"),
    (hours(6, 24), "not_covered,,"),
    (thursday, "found,5,{first}"),
  ])
}

test "a sum says so if nothing was out" with scenarios {
  rows = "Oslo,rain_mm,{third},{morning},1\nOslo,rain_mm,{third},{evening},2"
  expect_sum(rows, "rain_mm", thursday, "--every 12h", [
    (morning, "nothing_issued,,"),
    (evening, "nothing_issued,,"),
    (thursday, "nothing_issued,,"),
  ])
}

test "a sum of readings, or a repeated one, is refused before any file is read" with scenarios {
  with_tool(() => {
    write_file("f.csv", each("{header}Oslo,x,{second},{noon},-3.5\n", "not a table"))
    expect run_outlook("x", thursday, "--kind readings --sum {each("", "--every 1h")}")
      == refused("--sum: only totals can be added up, and not readings")
    expect run_outlook("x", thursday, "--kind totals --sum --sum")
      == refused("--sum was given twice (see --help)")
    expect run_outlook("x", thursday, "--kind totals --sum=true")
      == refused("--sum doesn't take a value (see --help)")
  })
}

test "a name or a file that's spelled --sum isn't a repeat of it" with scenarios {
  with_tool(() => {
    write_file("--sum", "{header}Oslo,--sum,{second},{thursday},4\n")
    series = "--place Oslo --quantity=--sum"
    options = "--window {thursday} --as-of {tuesday} --kind totals --sum"
    line = "Oslo,--sum,{thursday},{tuesday},found,4,{second}\n"
    expect run_command("outlook {series} {options} -- --sum")
      == CommandResult { stdout: answers_header + line + line }
  })
}

// In the rest, adding up the rows would mix issues, or give a line that a replay doesn't.

test "a sum under rows from two issues comes whole from one, or is unavailable" with scenarios {
  (older_morning, sum) = each(("1", "found,3,{first}"), ("NA", "not_covered,,"))
  rows = """
    Oslo,rain_mm,{first},{morning},{older_morning}
    Oslo,rain_mm,{first},{evening},2
    Oslo,rain_mm,{second},{morning},10
    """
  expect_sum(rows, "rain_mm", thursday, each("", "--every 12h"), [
    (morning, "found,10,{second}"),
    (evening, "found,2,{first}"),
    (thursday, sum),
  ])
}

test "a correction to one row doesn't change the sum" with scenarios {
  rows = """
    Oslo,rain,{first},{morning},1
    Oslo,rain,{first},{evening},2
    Oslo,rain,{second},{evening},40
    """
  expect_sum(rows, "rain", thursday, "", [
    (morning, "found,1,{first}"),
    (evening, "found,40,{second}"),
    (thursday, "found,3,{first}"),
  ])
}

test "a sum comes from the newest issue that covers the window, whatever the step" with scenarios {
  rows = """
    Oslo,rain_mm,{first},{morning},1
    Oslo,rain_mm,{first},{evening},2
    Oslo,rain_mm,{second},{thursday},7
    """
  expect_sum(rows, "rain_mm", thursday, "--every 12h", [
    (morning, "found,1,{first}"),
    (evening, "found,2,{first}"),
    (thursday, "found,7,{second}"),
  ])
}

test "a total that's published for the window is its sum, even if it's disputed" with scenarios {
  (repeat, sum) = each(("3.1", "found,3.1,{second}"), ("3", "conflict,,{second}"))
  rows = """
    Oslo,rain_mm,{second},{morning},1
    Oslo,rain_mm,{second},{evening},2
    Oslo,rain_mm,{second},{thursday},3.1
    Oslo,rain_mm,{second},{thursday},{repeat}
    """
  expect_sum(rows, "rain_mm", thursday, "", [
    (morning, "found,1,{second}"),
    (evening, "found,2,{second}"),
    (thursday, sum),
  ])
}

test "a sum is found under unavailable rows that it doesn't need" with scenarios {
  rows = """
    Oslo,rain_mm,{second},{morning},1
    Oslo,rain_mm,{second},{morning},2
    Oslo,rain_mm,{second},{thursday},5
    """
  (split, answer) = each((12, "conflict,,{second}"), (13, "not_covered,,"))
  expect_sum(rows, "rain_mm", thursday, "--every {split}h", [
    (hours(0, split), answer),
    (hours(split, 24), answer),
    (thursday, "found,5,{second}"),
  ])
}
