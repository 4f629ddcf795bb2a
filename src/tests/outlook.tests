// Which rows an outlook has, and its own options. `--sum` is in sum.tests.
import random
import shlex
import server/scenarios { CommandResult, run_command, write_file }
import ../forecast/forecast { Kind }
import ../forecast/times { parse_moment, parse_valid_time }
import ../main {
  evening, expect_outlook, expect_sum, first, header, hour, hours, in_utc, monday, morning, noon,
  refused, run_outlook, second, third, thursday, with_tool,
}
import ./drawn { draw_moment, draw_number, spell, spell_value }

test "an outlook has a row for each reading in its window that was out" with scenarios {
  rows = """
    Oslo,temperature_c,{first},{hour(-6)},0.5
    Oslo,temperature_c,{first},{hour(0)},-1
    Oslo,temperature_c,{first},{hour(6)},-2
    Oslo,temperature_c,{first},{hour(12)},-3.5
    Oslo,temperature_c,{first},{hour(18)},-4
    Oslo,temperature_c,{first},{hour(24)},-5
    Oslo,temperature_c,{second},{hour(0)},-1.5
    Oslo,temperature_c,{second},{hour(3)},-2.25
    Oslo,temperature_c,{second},{hour(6)},NaN
    Oslo,temperature_c,{second},{hour(9)},
    Oslo,temperature_c,{second},{hour(12)},1
    Oslo,temperature_c,{second},{hour(12)},2
    Oslo,temperature_c,{second},{hours(15, 21)},7
    Oslo,temperature_c,{third},{hour(18)},9
    Oslo,temperature_c,{third},{hour(21)},8
    Bergen,temperature_c,{second},{hour(1)},4
    """
  expect_outlook(rows, "temperature_c", thursday, "--kind readings", [
    (hour(0), "found,-1.5,{second}"),
    (hour(3), "found,-2.25,{second}"),
    (hour(6), "found,-2,{first}"),
    (hour(12), "conflict,,{second}"),
    (hour(18), "found,-4,{first}"),
  ])
}

test "an outlook with no readings has one unavailable row, for its start" with scenarios {
  (row, status) = each(
    ("Oslo,temperature_c,{third},{noon},-3.5", "nothing_issued"),
    ("Oslo,temperature_c,{first},{hour(24)},-3.5", "not_covered"),
  )
  expect_outlook(row, "temperature_c", thursday, "--kind readings", [(hour(0), "{status},,")])
}

test "running totals come out as each step's amount, with a gap at each end" with scenarios {
  rows = """
    Oslo,rain_mm,{second},{second}/{hour(-6)},1.9
    Oslo,rain_mm,{second},{second}/{hour(0)},2.1
    Oslo,rain_mm,{second},{second}/{hour(6)},2.1
    Oslo,rain_mm,{second},{second}/{hour(12)},5.3
    Oslo,rain_mm,{second},{second}/{hour(18)},5.75
    Oslo,rain_mm,{second},{second}/{hour(24)},8
    """
  local_day = "2027-01-07T00:00:00+01:00/2027-01-08T00:00:00+01:00"
  expect_outlook(rows, "rain_mm", local_day, "--kind totals", [
    (hours(-1, 0), "not_covered,,"),
    (hours(0, 6), "found,0,{second}"),
    (hours(6, 12), "found,3.2,{second}"),
    (hours(12, 18), "found,0.45,{second}"),
    (hours(18, 23), "not_covered,,"),
  ])
}

test "an outlook's totals go on through a conflict, an older issue and a gap" with scenarios {
  rows = """
    Oslo,rain_mm,{first},{hours(0, 12)},1
    Oslo,rain_mm,{first},{hours(12, 24)},2
    Oslo,rain_mm,{first},{hours(36, 48)},4
    Oslo,rain_mm,{second},{hours(0, 6)},0.1
    Oslo,rain_mm,{second},{hours(6, 12)},0.2
    Oslo,rain_mm,{second},{hours(6, 12)},0.3
    Oslo,rain_mm,{second},{hours(12, 18)},NA
    Oslo,rain_mm,{second},{hours(18, 24)},0.4
    Oslo,rain_mm,{second},{hours(27, 33)},
    Oslo,rain_mm,{second},{hour(30)},6
    Oslo,rain_mm,{third},{hours(0, 3)},5
    Oslo,rain_mm,{third},{hours(24, 30)},7
    """
  expect_outlook(rows, "rain_mm", hours(0, 48), "--kind totals", [
    (hours(0, 6), "found,0.1,{second}"),
    (hours(6, 12), "conflict,,{second}"),
    (hours(12, 24), "found,2,{first}"),
    (hours(24, 36), "not_covered,,"),
    (hours(36, 48), "found,4,{first}"),
  ])
}

test "the newest issue that can total within the window decides a row's end" with scenarios {
  rows = """
    Oslo,rain_mm,{first},{hours(0, 6)},1
    Oslo,rain_mm,{first},{hours(6, 12)},2
    Oslo,rain_mm,{first},{hours(12, 18)},3
    Oslo,rain_mm,{first},{hours(18, 24)},4
    Oslo,rain_mm,{first},{hours(24, 30)},5
    Oslo,rain_mm,{second},{hours(0, 12)},1.5
    Oslo,rain_mm,{second},{hours(6, 18)},2.5
    Oslo,rain_mm,{second},{hours(12, 24)},3.5
    Oslo,rain_mm,{second},{hours(18, 30)},4.5
    Oslo,rain_mm,{second},{hours(24, 36)},5.5
    """
  expect_outlook(rows, "rain_mm", hours(0, 30), "--kind totals", [
    (hours(0, 12), "found,1.5,{second}"),
    (hours(12, 24), "found,3.5,{second}"),
    (hours(24, 30), "found,5,{first}"),
  ])
}

test "with no totals out, the whole window is one gap" with scenarios {
  (row, status) = each(
    ("Oslo,rain_mm,{third},{morning},1", "nothing_issued"),
    ("Oslo,rain_mm,{first},{noon},1", "not_covered"),
    ("Oslo,rain_mm,{first},{hours(12, 25)},1", "not_covered"),
  )
  expect_outlook(row, "rain_mm", thursday, "--kind totals", [(thursday, "{status},,")])
}

test "a fixed step gives daily totals, and cuts the last one short" with scenarios {
  rows = """
    Oslo,rain_mm,{first},{first}/{hour(0)},2
    Oslo,rain_mm,{first},{first}/{hour(24)},5
    Oslo,rain_mm,{first},{first}/{hour(48)},5.5
    Oslo,rain_mm,{first},{first}/{hour(72)},9
    Oslo,rain_mm,{first},{first}/{hour(84)},9.25
    Oslo,rain_mm,{second},{hours(0, 12)},0.1
    Oslo,rain_mm,{second},{hours(12, 24)},0.2
    Oslo,rain_mm,{second},{hours(24, 36)},7
    """
  expect_outlook(rows, "rain_mm", hours(0, 84), "--kind totals --every 24h", [
    (hours(0, 24), "found,0.3,{second}"),
    (hours(24, 48), "found,0.5,{first}"),
    (hours(48, 72), "found,3.5,{first}"),
    (hours(72, 84), "found,0.25,{first}"),
  ])
}

test "a fixed step alone chooses the readings, even unavailable ones" with scenarios {
  rows = """
    Oslo,temperature_c,{first},{hour(12)},-3.5
    Oslo,temperature_c,{first},{hour(18)},-4
    Oslo,temperature_c,{first},{hour(60)},2
    Oslo,temperature_c,{first},{hour(84)},3
    Oslo,temperature_c,{second},{hour(12)},-1.5
    Oslo,temperature_c,{third},{hour(36)},0
    """
  expect_outlook(rows, "temperature_c", hours(12, 84), "--kind readings --every 1440m", [
    (hour(12), "found,-1.5,{second}"),
    (hour(36), "not_covered,,"),
    (hour(60), "found,2,{first}"),
  ])
}

test "a step that doesn't fit rolling totals falls to an older issue, or is a gap" with scenarios {
  rows = """
    Oslo,rain,{second},{hours(0, 3)},6
    Oslo,rain,{second},{hours(1, 4)},9
    Oslo,rain,{second},{hours(2, 5)},12
    Oslo,rain,{second},{hours(3, 6)},15
    Oslo,rain,{first},{hours(1, 2)},0.5
    Oslo,rain,{second},{hours(0, 1)},1
    """
  expect_sum(rows, "rain", hours(0, 6), "--every 1h", [
    (hours(0, 1), "found,1,{second}"),
    (hours(1, 2), "found,0.5,{first}"),
    (hours(2, 3), "not_covered,,"),
    (hours(3, 4), "found,4,{second}"),
    (hours(4, 5), "not_covered,,"),
    (hours(5, 6), "not_covered,,"),
    (hours(0, 6), "found,21,{second}"),
  ])
}

test "a step that's longer than the window gives one row, however long it is" with scenarios {
  step = each("25h", "9223372036854775807m", "{"9".repeat(40)}h")
  (kind, valid, answer) =
    each(("totals", thursday, "found,3,{first}"), ("readings", hour(0), "not_covered,,"))
  rows = "Oslo,x,{first},{morning},1\nOslo,x,{first},{evening},2"
  expect_outlook(rows, "x", thursday, "--kind {kind} --every {step}", [(valid, answer)])
}

test "a step that would give too many rows is refused, before any file is read" with scenarios {
  window = "{hour(0)}/2027-03-17T10:41:00Z"
  with_tool(() => {
    write_file("f.csv", each("{header}Oslo,x,{third},{noon},-3.5\n", "not a table"))
    expect run_outlook("x", window, "--kind {each("readings", "totals")} --every 1m")
      == refused("--every: that step would give more than 100,000 rows")
  })
}

test "an outlook refuses a bad or repeated step, and names the option" with scenarios {
  with_tool(() => {
    expect run_outlook("x", thursday, "--kind totals --every {each("0m", "1d", "-5m", "''")}")
      == refused("--every: expected minutes or hours above zero, such as 30m or 24h")
    expect run_outlook("x", thursday, "--kind totals --every 1h --every 1h")
      == refused("--every was given twice (see --help)")
  })
}

test "an outlook refuses a bad window or kind, and names the option" with scenarios {
  with_tool(() => {
    expect run_outlook("x", noon, "--kind readings")
      == refused("--window: expected a period, as START/END")
    expect run_outlook("x", "{noon}/{each(noon, monday)}", "--kind readings")
      == refused("--window: a period has to end after it starts")
    expect run_outlook("x", thursday, "--kind sums")
      == refused("--kind has to be one of readings, totals (see --help)")
    expect run_outlook("x", thursday, "") == refused("--kind is needed (see --help)")
  })
}

test "the help lists --sum, and doesn't say that it can be repeated" with scenarios {
  help = """
    usage: forecasts outlook [options] FORECASTS...
    list all that was forecast for a window, as CSV
      --place NAME        (required)
      --quantity NAME     (required)
      --window START/END  the period to list, which doesn't include its end (required)
      --as-of TIME        ignore everything that was issued after this time (required)
      --kind NAME         whether to list values at instants, or over periods (one of readings, totals) (required)
      --every STEP        give a row for each step from the window's start, such as 30m or 24h
      --sum               end with a line for the whole window's total, from a single issue
      -h, --help
    """
  with_tool(() => {
    expect run_command("outlook --help") == CommandResult { stdout: "{help}\n" }
  })
}

test "an outlook replays to the same text, whatever its names hold" with scenarios {
  name = each("Oslo, Blindern", `"Oslo"`, " Oslo ", "a\nb", "a\r\nb", "a\r", "=1", "#", "\u{feff}ø")
  cell = "\"{name.replace("\"", "\"\"")}\""
  names = shlex.join(["--place", name, "--quantity", name])
  with_tool(() => {
    write_file("f.csv", "{header}{cell},{cell},{first},{morning},1\n")
    printed = run_command("outlook f.csv {names} --window {thursday} --as-of {noon} --kind totals")
    write_file("q.csv", printed.stdout)
    expect printed.stdout.contains(",found,1,") and run_command("replay q.csv f.csv") == printed
  })
}

// These are around noon. Some are a microsecond apart.
fn draw_period(edit rng: random.Rng) -> (Moment, Moment) {
  var moments = List.filled_by(12, n => parse_moment(noon) + (n / 2) * 50m + (n % 2) * 1us)
  rng.shuffle(edit moments)
  (min(moments[0], moments[1]), max(moments[0], moments[1]))
}

fn expect_to_fill(printed: Str, start: Moment, end: Moment) {
  var reached = start
  for line in printed.lines()[1..] {
    :over(period) = parse_valid_time(line.split(',').list()[2]) else panic("a total has a period")
    expect period.start == reached
    reached = period.end
  }

  expect reached == end
}

test "drawn outlooks fill their window, and replay to the same text" (seed: u32) with scenarios {
  var rng = random.new(u64(seed))
  as_of = spell(draw_moment(edit rng), edit rng)
  rows = List.filled_by(rng.below(40), _ => {
    issued = [first, in_utc(draw_moment(edit rng)), "2026-12-01T00:00:00Z"][rng.below(3)]
    (from, to) = draw_period(edit rng)
    valid = spell(from, edit rng) + if rng.below(4) == 0 { "" } else { "/{spell(to, edit rng)}" }
    "Oslo,x,{issued},{valid},{spell_value(draw_number(edit rng), edit rng)}\n"
  })

  (start, end) = draw_period(edit rng)
  window = "{spell(start, edit rng)}/{spell(end, edit rng)}"
  outlook = "outlook f.csv --place Oslo --quantity x --window {window} --as-of {as_of}"
  with_tool(() => {
    write_file("f.csv", header + rows.join(""))
    for kind in Kind.all {
      for step in ["", "--every {1 + rng.below(12)}0m"] {
        printed = run_command("{outlook} --kind {kind.name} {step}")
        write_file("q.csv", printed.stdout)
        expect printed.exit_code == 0 and run_command("replay q.csv f.csv") == printed
        if kind == :readings { continue }
        expect_to_fill(printed.stdout, start, end)

        // The sum adds one line, which is for the whole window and replays too.
        summed = run_command("{outlook} --kind totals {step} --sum")
        write_file("q.csv", "{printed.stdout}Oslo,x,{window},{as_of},,,\n")
        expect summed.exit_code == 0 and summed.stdout.starts_with(printed.stdout)
        expect run_command("replay q.csv f.csv") == summed
      }
    }
  })
}
