// The `forecasts` command, which loads CSV files into the library's index and queries it.
import cli
import io
import system
import ./forecast/forecast { Forecast, Index, Kind, OutlookQuery, Query, Reason, Series }
import ./forecast/tables
import ./forecast/times {
  Spacing, ValidTime, format_moment, parse_moment, parse_step, parse_valid_time,
}

// Looks up weather forecasts as they were known at a past moment.
type Command =
  | ask(forecasts: Files, Question)              // answer one query, and show how a total was built
  | replay(queries: cli.File, forecasts: Files)  // answer a CSV file of queries, as CSV
  | outlook(forecasts: Files, Outlook)           // list all that was forecast for a window, as CSV

type Files = List<cli.File> where it.size > 0
type Name = Text where not it.is_blank(), "can't be blank"

data Question {
  place: Name,
  quantity: Name,
  valid: Text,  // an instant, or START/END for a total
  as_of: Text,  // ignore everything that was issued after this time
}

data Outlook {
  place: Name,
  quantity: Name,
  window: Text,  // the period to list, which doesn't include its end
  as_of: Text,   // ignore everything that was issued after this time
  kind: Kind,    // whether to list values at instants, or over periods
  step: Text?,   // give a row for each step from the window's start, such as 30m or 24h
  sum: Bool,     // end with a line for the whole window's total, from a single issue
}

Command is cli.Cli

Question is cli.Cli {
  place as "--place NAME",
  quantity as "--quantity NAME",
  valid as "--valid TIME",
  as_of as "--as-of TIME"
}

Outlook is cli.Cli {
  place as "--place NAME",
  quantity as "--quantity NAME",
  window as "--window START/END",
  as_of as "--as-of TIME",
  kind as "--kind",
  step as "--every STEP",
  sum as "--sum"
}

// A mistake in the command line or in a file.
type BadInput { message: Text }

fn main() -> u8 {
  // A print can't report that it was lost, so all output goes through `finish`.
  claim Console.print never called and Console.line never called

  command = cli.read<Command>("forecasts", reject_repeats: true, prints_help: false) catch e {
    if e.reason is not :help { return cli.report(e) }
    return finish(e.help.map(line => "{line}\n").join(""), exit_code: 0)
  }

  match command {
    :ask(files, question) => ask(files, question)
    :replay(queries, files) => replay(queries, files)
    :outlook(files, options) => outlook(files, options)
  } catch e {
    io.report(2, "forecasts: {system.unquoted_line(e.message)}")
  }
}

// Returns the exit code, which is 1 if the answer is unavailable.
fn ask(files: [cli.File], question: Question) -> u8 {
  query = Query {
    series: Series { place: question.place, quantity: question.quantity },
    valid: valid_time_option("--valid", question.valid),
    as_of: moment_option("--as-of", question.as_of),
  }

  match load(files).answer(query) {
    :found(forecast) => finish(describe(forecast), exit_code: 0)
    :unavailable(reason) => finish("unavailable: {explain(reason, query)}\n", exit_code: 1)
  }
}

fn describe(forecast: Forecast) -> Text {
  var text = "{forecast.amount} (issued {format_moment(forecast.issued)})\n"
  for term in forecast.terms {
    text.add("  {term.sign.symbol} {term.amount} over {term.period}\n")
  }

  text
}

fn explain(reason: Reason, query: Query) -> Text {
  match reason {
    :nothing_issued => "nothing had been issued for that place and quantity"
    :not_covered => match query.valid {
      :at(_) => "no issue had a reading for that instant"
      :over(_) => "no single issue had intervals that cover that period exactly"
    }
    :conflict(issued) => "the issue of {format_moment(issued)} has two values for one valid time"
  }
}

// Returns the exit code. An unavailable answer is a row like any other.
fn replay(query_file: cli.File, files: [cli.File]) -> u8 {
  queries = tables.read_queries(read(query_file)) catch tables.TableError(e) {
    fail bad_table(query_file, e)
  }

  print_answers(load(files), queries)
}

// Returns the exit code. The output is that of a replay of the outlook's queries, and its sum's.
fn outlook(files: [cli.File], options: Outlook) -> u8 {
  wanted = options.query()
  closing = options.closing_queries(wanted)
  index = load(files)
  print_answers(index, index.outlook_queries(wanted) + closing)
}

// Checks the options that choose the outlook's rows.
fn Outlook.query(self) -> OutlookQuery {
  :over(window) = valid_time_option("--window", @window)
    else fail bad_option("--window", "expected a period, as START/END")
  as_of = moment_option("--as-of", @as_of)
  step = @step.map(text => step_option("--every", text))
  series = Series { place: @place, quantity: @quantity }
  OutlookQuery(series, window, as_of, @kind, step) catch e { fail bad_option("--every", "{e}") }
}

// Checks `--sum`, and returns the sum's query if it was given.
fn Outlook.closing_queries(self, wanted: OutlookQuery) -> List<Query> {
  if not @sum { return [] }
  reject_repeated_flag("--sum")
  [wanted.sum_query() catch e { fail bad_option("--sum", "{e}") }]
}

fn print_answers(index: Index, queries: [Query]) -> u8 {
  finish(tables.write_answers(queries, query => index.answer(query)), exit_code: 0)
}

// Prints a command's output. Returns `exit_code`, or 3 if any of the output was lost.
fn finish(output: Str, exit_code: u8) -> u8 {
  io.with_stdout(add => add(output)) catch e {
    return io.report(3, "forecasts: the output is incomplete: {e}")
  }

  exit_code
}

fn moment_option(option: Str, text: Str) -> Moment {
  parse_moment(text) catch e { fail bad_option(option, e.message) }
}

fn valid_time_option(option: Str, text: Str) -> ValidTime {
  parse_valid_time(text) catch e { fail bad_option(option, e.message) }
}

fn step_option(option: Str, text: Str) -> Spacing {
  parse_step(text) catch e { fail bad_option(option, e.message) }
}

// `reject_repeats` only covers options that take a value. A value can't be taken for the flag here,
// since one that starts with a dash has to be joined to its option, and files follow any `--`.
fn reject_repeated_flag(flag: Str) {
  words = Env.args()
  options = words[..words.find_where(word => word == "--") else words.size]
  if options.count(word => word == flag) > 1 {
    fail BadInput { message: "{flag} was given twice (see --help)" }
  }
}

fn bad_option(option: Str, problem: Str) -> BadInput { BadInput { message: "{option}: {problem}" } }

fn load(files: [cli.File]) -> Index {
  var index = Index.new()
  for file in files {
    tables.for_each_value(read(file), value => index.add(value)) catch tables.TableError(e) {
      fail bad_table(file, e)
    }
  }

  index
}

fn read(file: cli.File) -> Text {
  io.reader(file.path()).read_all().into_text() catch e { fail BadInput { message: e.unquoted() } }
    else fail BadInput { message: "{file.text()}: it isn't UTF-8 text" }
}

fn bad_table(file: cli.File, e: tables.TableError) -> BadInput {
  BadInput { message: "{file.text()}: {e}" }
}
