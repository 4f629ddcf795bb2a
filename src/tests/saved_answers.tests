// What `replay` or `outlook` printed serves as queries, and never as forecasts.
import random
import server/scenarios { CommandResult, run_command, write_file }
import ../forecast/times { parse_moment }
import ../main {
  answers_header, evening, first, header, monday, morning, queries_header, refused, run_ask,
  run_outlook, thursday, tuesday, with_tool,
}
import ./drawn { draw_row }

fn refused_answers(file: Str) -> CommandResult {
  refused(
    "{file}: line 1: the header has as_of and status, so it holds saved answers, not forecasts"
  )
}

test "a saved outlook doesn't hide a value that was mended since" with scenarios {
  halves = "{header}Oslo,rain,{first},{morning},1\nOslo,rain,{first},{evening},"
  with_tool(() => {
    write_file("f.csv", "{halves}2\n")
    write_file("thursday.csv", run_outlook("rain", thursday, "--kind totals --sum").stdout)
    write_file("f.csv", "{halves}20\n")
    expect run_ask("rain", thursday, tuesday, "f.csv thursday.csv")
      == refused_answers("thursday.csv")
    expect run_command("replay thursday.csv f.csv").stdout.ends_with(",found,21,{first}\n")
  })
}

test "no command loads what replay or outlook printed" (seed: u32) with scenarios {
  var rng = random.new(u64(seed))
  rows = List.filled_by(rng.below(16), _ => draw_row(parse_moment(first), 1, edit rng))
  outlook = "--place Oslo --quantity x --window {thursday} --as-of {monday} --kind"
  printers = ["replay q.csv f.csv", "replay empty.csv f.csv"]
    + ["readings", "totals", "totals --sum", "totals --every 12h"].map(kind => {
      "outlook f.csv {outlook} {kind}"
    })

  files = ["saved.csv", "f.csv saved.csv", "saved.csv f.csv"][rng.below(3)]
  with_tool(() => {
    write_file("f.csv", header + rows.join(""))
    write_file("q.csv", "{queries_header}Oslo,x,{thursday},{monday}\n")
    write_file("empty.csv", queries_header)
    write_file("saved.csv", run_command(printers[rng.below(printers.size)]).stdout)
    expect run_ask("x", thursday, monday, files) == refused_answers("saved.csv")
    expect run_command("replay saved.csv {files}") == refused_answers("saved.csv")
    expect run_command("outlook {files} {outlook} totals") == refused_answers("saved.csv")
  })
}

test "saved answers serve as queries, and as_of or status alone is ignored" with scenarios {
  before = answers_header
    + "Oslo,rain,{morning},{tuesday},found,1,{first}\n"
    + "Oslo,rain,{evening},{tuesday},found,2,{first}\n"
    + "Oslo,rain,{thursday},{tuesday},found,3,{first}\n"
  after = before.replace("found,2,", "found,20,").replace("found,3,", "found,21,")
  with_tool(() => {
    write_file("thursday.csv", before)
    write_file("a.csv", "status,{header}found,Oslo,rain,{first},{morning},1\n")
    write_file("b.csv", "as_of,Status,{header}{tuesday},final,Oslo,rain,{first},{evening},20\n")
    expect run_command("replay thursday.csv a.csv b.csv") == CommandResult { stdout: after }
  })
}
