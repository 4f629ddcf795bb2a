// The `forecasts` command, which loads CSV files into the library's index and queries it.
import cli
import io
import system
import ./forecast/forecast { Forecast, Index, Query, Reason, Series }
import ./forecast/tables
import ./forecast/times { format_moment, parse_moment, parse_valid_time }

// Looks up weather forecasts as they were known at a past moment.
type Command =
  | ask(forecasts: Files, Question)              // answer one query, and show how a total was built
  | replay(queries: cli.File, forecasts: Files)  // answer a CSV file of queries, as CSV

type Files = List<cli.File> where it.size > 0
type Name = Text where not it.is_blank(), "can't be blank"

data Question {
  place: Name,
  quantity: Name,
  valid: Text,  // an instant, or START/END for a total
  as_of: Text,  // ignore everything that was issued after this time
}

Command is cli.Cli

Question is cli.Cli {
  place as "--place NAME",
  quantity as "--quantity NAME",
  valid as "--valid TIME",
  as_of as "--as-of TIME"
}

// A mistake in the command line or in a file.
type BadInput { message: Text }

fn main() -> u8 {
  // A print can't report that it was lost, so all output goes through `finish`.
  claim Console.print never called and Console.line never called

  command = cli.read<Command>("forecasts", reject_repeats: true, prints_help: false) catch e {
    if e.reason is not :help { return cli.report(e) }
    return finish(e.help.map(line => "{line}\n").join(""), exit_code: 0)
  }

  match command {
    :ask(files, question) => ask(files, question)
    :replay(queries, files) => replay(queries, files)
  } catch e {
    io.report(2, "forecasts: {system.unquoted_line(e.message)}")
  }
}

// Returns the exit code, which is 1 if the answer is unavailable.
fn ask(files: [cli.File], question: Question) -> u8 {
  query = Query {
    series: Series { place: question.place, quantity: question.quantity },
    valid: parse_valid_time(question.valid) catch e {
      fail BadInput { message: "--valid: {e.message}" }
    },
    as_of: parse_moment(question.as_of) catch e {
      fail BadInput { message: "--as-of: {e.message}" }
    },
  }

  match load(files).answer(query) {
    :found(forecast) => finish(describe(forecast), exit_code: 0)
    :unavailable(reason) => finish("unavailable: {explain(reason, query)}\n", exit_code: 1)
  }
}

fn describe(forecast: Forecast) -> Text {
  var text = "{forecast.amount} (issued {format_moment(forecast.issued)})\n"
  for term in forecast.terms {
    text.add("  {term.sign.symbol} {term.amount} over {term.period}\n")
  }

  text
}

fn explain(reason: Reason, query: Query) -> Text {
  match reason {
    :nothing_issued => "nothing had been issued for that place and quantity"
    :not_covered => match query.valid {
      :at(_) => "no issue had a reading for that instant"
      :over(_) => "no single issue had intervals that cover that period exactly"
    }
    :conflict(issued) => "the issue of {format_moment(issued)} has two values for one valid time"
  }
}

// Returns the exit code. An unavailable answer is a row like any other.
fn replay(query_file: cli.File, files: [cli.File]) -> u8 {
  queries = tables.read_queries(read(query_file)) catch tables.TableError(e) {
    fail bad_table(query_file, e)
  }

  index = load(files)
  finish(tables.write_answers(queries, query => index.answer(query)), exit_code: 0)
}

// Prints a command's output. Returns `exit_code`, or 3 if any of the output was lost.
fn finish(output: Str, exit_code: u8) -> u8 {
  io.with_stdout(add => add(output)) catch e {
    return io.report(3, "forecasts: the output is incomplete: {e}")
  }

  exit_code
}

fn load(files: [cli.File]) -> Index {
  var index = Index.new()
  for file in files {
    tables.for_each_value(read(file), value => index.add(value)) catch tables.TableError(e) {
      fail bad_table(file, e)
    }
  }

  index
}

fn read(file: cli.File) -> Text {
  io.reader(file.path()).read_all().into_text() catch e { fail BadInput { message: e.unquoted() } }
    else fail BadInput { message: "{file.text()}: it isn't UTF-8 text" }
}

fn bad_table(file: cli.File, e: tables.TableError) -> BadInput {
  BadInput { message: "{file.text()}: {e}" }
}
