// Options and files that any command refuses. A command's own options are with its other tests.
import server/scenarios { run_command, write_file }
import ../main {
  first, header, hour, hours, monday, noon, refused, run_ask, second, third, thursday, with_tool,
}

test "a bad option or file is refused with no answer" with scenarios {
  with_tool(() => {
    write_file("bad.csv", "{header},rain_mm,{monday},{noon},1\n")
    write_file("latin.csv", [u8(0xf8)])
    expect run_ask("rain_mm", noon, "2027-01-04")
      == refused("--as-of: expected a time with its zone, such as 2027-01-04T06:00:00Z")
    expect run_ask("rain_mm", "{noon}/{monday}", monday)
      == refused("--valid: a period has to end after it starts")
    expect run_ask("rain_mm", noon, monday, "x") == refused("x: no such file or folder")
    expect run_ask("rain_mm", noon, monday, "latin.csv")
      == refused("latin.csv: it isn't UTF-8 text")
    expect run_ask("rain_mm", noon, monday, "f.csv bad.csv")
      == refused("bad.csv: line 2: place: can't be blank")
    expect run_ask("rain_mm", noon, monday, "").exit_code == 2
    expect run_command("ask f.csv --place Oslo --quantity rain_mm --valid {noon}").exit_code == 2
  })
}

test "an issue time that's finer than a microsecond is refused, and not rounded" with scenarios {
  rows = """
    Oslo,rain,{first},{thursday},3
    Oslo,rain,2027-01-06T00:00:00.0000001Z,{thursday},4
    """
  with_tool(() => {
    write_file("f.csv", "{header}{rows}\n")
    expect run_ask("rain", thursday, hour(-24)) == refused(
      "f.csv: line 3: issued: a time can't be finer than a microsecond, or be a leap second"
    )
  })
}

test "a damaged row in a later issue still stops an earlier query" with scenarios {
  good = "{header}Oslo,temperature_c,{first},{noon},-3.5\n"
  later = "Oslo,temperature_c,{third}"
  with_tool(() => {
    write_file("f.csv", "{good}Oslo,rain_mm,{third},{hours(12, 6)},NaN\n")
    expect run_ask("temperature_c", noon, monday)
      == refused("f.csv: line 3: valid: a period has to end after it starts")

    write_file("f.csv", "{good}{later},{hour(6)},NaN\n{later},{noon},inf\n")
    expect run_ask("temperature_c", noon, monday)
      == refused("f.csv: line 4: value: expected a number, such as -3.5 or 1.2e-05")
  })
}

// Taking the last would answer a query about Monday from Tuesday's issues.
test "an option that's given twice is refused" with scenarios {
  (option, value) =
    each(("--as-of", noon), ("--valid", thursday), ("--place", "Bergen"), ("--quantity", "rain_mm"))
  with_tool(() => {
    expect run_ask("temperature_c", noon, monday, "f.csv {option} {value}")
      == refused("{option} was given twice (see --help)")
  })
}

test "a blank name, as from an unset shell variable, is a bad option" with scenarios {
  with_tool(() => {
    expect run_command("ask f.csv --place= --quantity rain_mm --valid {noon} --as-of {noon}")
      == refused("--place: can't be blank (see --help)")
  })
}

test "an outlook treats names, times, repeats and bad files as ask does" with scenarios {
  good = "--place Oslo --quantity x --as-of {noon}"
  mistake = each(
    "f.csv --place= --quantity x --as-of {noon}",
    "f.csv --place Oslo --quantity ' ' --as-of {noon}",
    "f.csv --place Oslo --quantity x --as-of 2027-01-04",
    "f.csv {good} --as-of {noon}",
    "f.csv missing.csv {good}",
    "f.csv bad.csv {good}",
  )
  with_tool(() => {
    write_file("bad.csv", "{header}Oslo,x,{third},{noon},inf\n")
    asked = run_command("ask {mistake} --valid {thursday}")
    expect asked.exit_code == 2 and asked.stdout == ""
    expect run_command("outlook {mistake} --window {thursday} --kind readings") == asked
  })
}
