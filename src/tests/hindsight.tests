// Nothing that was issued later changes what's printed. These tests try drawn files. What's
// expected is worked out from the drawn moments, and never from their text, so a time that's
// misread can't be misread on both sides.
import random
import server/scenarios { CommandResult, run_command, write_file }
import ../forecast/forecast { Kind }
import ../forecast/times { parse_moment }
import ../main {
  answers_header, evening, header, in_utc, monday, morning, noon, queries_header, run_ask, thursday,
  unavailable, with_tool,
}
import ./drawn { draw_moment, draw_number, draw_row, spell, spell_value, valid_times }

// Each issue gives a reading at noon and the two halves of Thursday. Any of them may be missing.
data DrawnIssue { issued: Moment, reading: Int?, morning: Int?, evening: Int? }

fn DrawnIssue.total(self) -> Int? { (try @morning) + (try @evening) }

fn DrawnIssue.has_a_number(self) -> Bool { (@reading else @morning else @evening) is not none }

fn draw_issues(edit rng: random.Rng) -> List<DrawnIssue> {
  var issues = List<DrawnIssue>()
  for _ in 0..rng.below(12) {
    issued = draw_moment(edit rng)
    if issues.any(issue => issue.issued == issued) { continue }
    issues.push(DrawnIssue {
      issued,
      reading: draw_number(edit rng),
      morning: draw_number(edit rng),
      evening: draw_number(edit rng),
    })
  }

  issues
}

// Deals the rows out to a.csv and b.csv in a drawn order. Some come twice, spelled another way.
fn write_issues(issues: [DrawnIssue], edit rng: random.Rng) {
  var rows = List<Text>()
  for issue in issues {
    for (valid, n) in [(noon, issue.reading), (morning, issue.morning), (evening, issue.evening)] {
      for _ in 0..=rng.below(2) {
        rows.push("Oslo,x,{spell(issue.issued, edit rng)},{valid},{spell_value(n, edit rng)}\n")
      }
    }
  }

  rng.shuffle(edit rows)
  split = rng.below(rows.size + 1)
  write_file("a.csv", header + rows[..split].join(""))
  write_file("b.csv", header + rows[split..].join(""))
}

type Expected = found(number: Int, issued: Moment) | not_covered | nothing_issued

fn expected_by(issues: [DrawnIssue], as_of: Moment, number_in: fn(DrawnIssue) -> Int?) -> Expected {
  known = issues.filter(issue => issue.issued <= as_of and issue.has_a_number())
  for issue in reverse known.sorted_by(issue => issue.issued) {
    if number_in(issue) is some(number) { return :found(number, issue.issued) }
  }

  if known.is_empty() { :nothing_issued } else { :not_covered }
}

test "replay only sees what was out, however times are spelled" (seed: u32) with scenarios {
  var rng = random.new(u64(seed))
  issues = draw_issues(edit rng)
  var queries: Text = queries_header
  var expected: Text = answers_header
  for _ in 0..12 {
    as_of = draw_moment(edit rng)
    for valid in [noon, thursday] {
      queries.add("Oslo,x,{valid},{spell(as_of, edit rng)}\n")
      outcome = expected_by(issues, as_of, issue => {
        if valid == noon { issue.reading } else { issue.total() }
      })

      answer = match outcome {
        :found(number, issued) => "found,{number},{in_utc(issued)}"
        :not_covered => "not_covered,,"
        :nothing_issued => "nothing_issued,,"
      }

      expected.add("Oslo,x,{valid},{in_utc(as_of)},{answer}\n")
    }
  }

  with_tool(() => {
    write_file("q.csv", queries)
    write_issues(issues, edit rng)
    expect run_command("replay q.csv a.csv b.csv") == CommandResult { stdout: expected }
  })
}

test "ask only sees what was out, however times are spelled" (seed: u32) with scenarios {
  var rng = random.new(u64(seed))
  issues = draw_issues(edit rng)
  with_tool(() => {
    write_issues(issues, edit rng)
    for _ in 0..4 {
      as_of = draw_moment(edit rng)
      expected = match expected_by(issues, as_of, issue => issue.reading) {
        :found(number, issued) => CommandResult { stdout: "{number} (issued {in_utc(issued)})\n" }
        :not_covered => unavailable("no issue had a reading for that instant")
        :nothing_issued => unavailable("nothing had been issued for that place and quantity")
      }

      expect run_ask("x", noon, spell(as_of, edit rng), "a.csv b.csv") == expected
    }
  })
}

// Returns all that the commands say of every valid time, as of Monday.
fn everything_said(rows: [Text]) -> List<CommandResult> {
  queries = valid_times().map(valid => "Oslo,x,{valid},{monday}\nBergen,x,{valid},{monday}\n")
  write_file("f.csv", header + rows.join(""))
  write_file("q.csv", queries_header + queries.join(""))
  outlook = "outlook f.csv --place Oslo --quantity x --window {thursday} --as-of {monday}"
  [run_command("replay q.csv f.csv")]
    + valid_times().map(valid => run_ask("x", valid, monday))
    + Kind.all.map(kind => run_command("{outlook} --kind {kind.name}"))
    + [run_command("{outlook} --kind totals --sum")]
}

test "adding missing values or later issues changes nothing printed" (seed: u32) with scenarios {
  var rng = random.new(u64(seed))
  by_monday = [-1h, -1us, 0us].map(offset => parse_moment(monday) + offset)
  after_monday = [1us, 1h, 48h].map(offset => parse_moment(monday) + offset)
  known = List.filled_by(rng.below(16), _ => {
    draw_row(by_monday[rng.below(3)], rng.below(4), edit rng)
  })

  missing = List.filled_by(rng.below(16), _ => {
    draw_row((by_monday + after_monday)[rng.below(6)], none, edit rng)
  })

  later = List.filled_by(rng.below(16), _ => {
    draw_row(after_monday[rng.below(3)], draw_number(edit rng), edit rng)
  })

  with_tool(() => {
    expected = everything_said(known)
    expect expected.all(said => said.exit_code <= 1 and said.stderr == "")
    for added in [missing, later] {
      var rows = known + added
      rng.shuffle(edit rows)
      expect everything_said(rows) == expected
    }
  })
}
