// Compares the index with a slow model that's written from the spec. The model keeps a plain list
// of rows, and finds totals by trying every way to add, subtract or leave out each interval.
import random
import ./amount { Amount }
import ./forecast { Answer, Index, Kind, OutlookQuery, OutlookRow, Query, Series, Value }
import ./times { Period, ValidTime }

// The world is small, so that rows often meet. Times are in hours.
type Hour = Int where 0 <= it <= 4
type IssueHour = Int where 0 <= it <= 2
type Number = Int where -2 <= it <= 9

// A span with equal ends is an instant.
data Span { start: Hour, end: Hour } where start <= end
data Row { source: Source, issued: IssueHour, span: Span, number: Number }

table Source  | place: Str | quantity: Str {
  oslo_rain   | "Oslo"     | "rain"
  oslo_snow   | "Oslo"     | "snow"
  bergen_rain | "Bergen"   | "rain"
}

// An answer in the model's terms. Each term has a factor and a span.
type Outcome =
  | found(issued: Int, number: Int, terms: Set<(Int, Span)>)
  | conflict(issued: Int)
  | not_covered
  | nothing_issued

// Returns every answer that's allowed. There are several if covers tie for the fewest intervals.
fn allowed(rows: [Row], source: Source, span: Span, as_of: Int) -> List<Outcome> {
  known = rows.filter(row => row.source == source and row.issued <= as_of)
  if known.is_empty() { return [:nothing_issued] }

  for issued in reverse 0..3 {
    issue = known.filter(row => row.issued == issued)
    if span.start == span.end {
      numbers = numbers_for(issue, span)
      if numbers.size == 1 { return [:found(issued, numbers[0], Set())] }
      if numbers.size > 1 { return [:conflict(issued)] }
    } else {
      covers = covers_of(issue, span)
      fewest = covers.map(cover => cover.size).min() else continue
      return covers.filter(cover => cover.size == fewest).map(cover => total(issue, issued, cover))
    }
  }

  [:not_covered]
}

fn numbers_for(issue: [Row], span: Span) -> List<Int> {
  Set.of(issue.filter(row => row.span == span).map(row => Int(row.number))).keys()
}

fn total(issue: [Row], issued: Int, cover: [(Int, Span)]) -> Outcome {
  if cover.any(term => numbers_for(issue, term.1).size > 1) { return :conflict(issued) }
  :found(issued, cover.sum(term => term.0 * numbers_for(issue, term.1)[0]), Set.of(cover))
}

fn covers_of(issue: [Row], wanted: Span) -> List<List<(Int, Span)>> {
  var choices: List<List<(Int, Span)>> = [[]]
  for span in Set.of(issue.map(row => row.span).filter(span => span.start < span.end)) {
    choices = choices.flat_map(terms => [terms, terms + [(1, span)], terms + [(-1, span)]])
  }

  choices.filter(terms => [0, 1, 2, 3].all(hour => {
    terms.sum(term => term.0 * times_counted(term.1, hour)) == times_counted(wanted, hour)
  }))
}

fn times_counted(span: Span, hour: Int) -> Int {
  if span.start <= hour < span.end { 1 } else { 0 }
}

// An outlook's rows are chosen from `known`, which has the rows of one source that were out.

fn modeled_readings(known: [Row], window: Span) -> List<Span> {
  instants = instants_in(window).filter(instant => known.any(row => row.span == instant))
  if instants.is_empty() { [Span { start: window.start, end: window.start }] } else { instants }
}

fn instants_in(window: Span) -> List<Span> {
  spans_up_to(4).filter(span => span.start == span.end and window.start <= span.start < window.end)
}

// Returns each period that an issue can total, with the issue's hour.
fn possible_totals(known: [Row]) -> List<(Int, Span)> {
  var totals = List<(Int, Span)>()
  for issued in 0..3 {
    issue = known.filter(row => row.issued == issued)
    for span in spans_up_to(4) {
      if span.start < span.end and covers_of(issue, span).size > 0 { totals.push((issued, span)) }
    }
  }

  totals
}

fn modeled_totals(possible: [(Int, Span)], window: Span) -> List<Span> {
  in_time = possible.filter(((_, span)) => span.end <= window.end)
  var spans = List<Span>(), start = window.start
  while start < window.end {
    from_start = in_time.filter(((_, span)) => span.start == start)
    ends = if from_start.map(((issued, _)) => issued).max() is some(newest) {
      from_start.filter(((issued, _)) => issued == newest).map(((_, span)) => span.end)
    } else {
      in_time.map(((_, span)) => span.start).filter(hour => hour > start)
    }

    end = ends.min() else window.end
    spans.push(Span { start, end })
    start = end
  }

  spans
}

fn modeled_steps(window: Span, kind: Kind, step: Int) -> List<Span> {
  instants = instants_in(window).filter(instant => (instant.start - window.start) % step == 0)
  if kind == :readings { return instants }
  instants.map(instant => Span { ..instant, end: min(instant.start + step, window.end) })
}

// The rest translates between the model and the library.

fn moment(hour: Int) -> Moment { Moment.epoch() + hour * 1h }

fn hour_of(time: Moment) -> Int { (time - Moment.epoch()) / 1h }

fn Span.valid(self) -> ValidTime {
  if @start == @end { return :at(moment(@start)) }
  :over(Period { start: moment(@start), end: moment(@end) })
}

fn Source.series(self) -> Series { Series { place: @place, quantity: @quantity } }

fn index_of(rows: [Row]) -> Index {
  var index = Index.new()
  for row in rows {
    index.add(Value {
      series: row.source.series(),
      issued: moment(row.issued),
      valid: row.span.valid(),
      amount: Amount.from_int(row.number),
    })
  }

  index
}

fn ask(index: Index, source: Source, span: Span, as_of: Int) -> Answer {
  index.answer(Query { series: source.series(), valid: span.valid(), as_of: moment(as_of) })
}

fn outcome_of(answer: Answer) -> Outcome {
  match answer {
    :found(forecast) => {
      terms = forecast.terms.map(term => {
        (
          term.sign.factor,
          Span { start: hour_of(term.period.start), end: hour_of(term.period.end) },
        )
      })

      number = "{forecast.amount}".to_int() else panic("a sum of whole numbers is whole")
      :found(hour_of(forecast.issued), number, Set.of(terms))
    }
    :unavailable(:conflict(issued)) => :conflict(hour_of(issued))
    :unavailable(:not_covered) => :not_covered
    :unavailable(:nothing_issued) => :nothing_issued
  }
}

fn spans_up_to(last: Hour) -> List<Span> {
  var spans = List<Span>()
  for start in 0..=last {
    for end in start..=last { spans.push(Span { start, end }) }
  }

  spans
}

fn expect_as_modeled(rows: [Row], source: Source, as_of: Int) {
  index = index_of(rows)
  for span in spans_up_to(4) {
    expect allowed(rows, source, span, as_of).has(outcome_of(ask(index, source, span, as_of)))
  }
}

// Tries every window, of both kinds, with no step and with each step up to one that's too long.
fn expect_outlooks_as_modeled(rows: [Row], source: Source, as_of: Int) {
  index = index_of(rows)
  known = rows.filter(row => row.source == source and row.issued <= as_of)
  possible = possible_totals(known)
  for window in spans_up_to(4) {
    :over(period) = window.valid() else continue
    sums = allowed(rows, source, window, as_of)
    var cases: List<(Kind, Duration?, List<Span>)> = [
      (:readings, none, modeled_readings(known, window)),
      (:totals, none, modeled_totals(possible, window)),
    ]
    for kind in Kind.all {
      for step in 1..=5 {
        cases.push((kind, step * 1h, modeled_steps(window, kind, step)))
      }
    }

    for (kind, step, spans) in cases {
      wanted = OutlookQuery(source.series(), period, moment(as_of), kind, step)
      expect index.outlook(wanted).map(row => (row.query.valid, row.answer))
        == spans.map(span => (span.valid(), ask(index, source, span, as_of)))
      if kind == :totals {
        expect sums.has(outcome_of(index.outlook_sum(wanted).answer))
      }
    }
  }
}

// Generated lists are mostly short, so this makes one in which issues have several rows each.
fn busy_rows(seed: u32) -> List<Row> {
  var rng = random.new(u64(seed)), rows = List<Row>()
  spans = spans_up_to(4)
  for _ in 0..rng.below(30) {
    source: Source = if rng.below(4) == 0 { Source.all[rng.below(3)] } else { :oslo_rain }
    span = spans[rng.below(spans.size)]
    rows.push(Row { source, issued: rng.below(3), span, number: rng.below(12) - 2 })
  }

  rows
}

test "answers agree with the model" (rows: List<Row>, source: Source, as_of: IssueHour) {
  set_time_limit(120s)  // With all ten intervals in one issue, the model tries 3^10 ways.
  expect_as_modeled(rows, source, as_of)
}

test "answers from busy issues agree with the model" (seed: u32, as_of: IssueHour) {
  expect_as_modeled(busy_rows(seed), :oslo_rain, as_of)
}

test "outlooks agree with the model" (rows: List<Row>, source: Source, as_of: IssueHour) {
  set_time_limit(120s)
  expect_outlooks_as_modeled(rows, source, as_of)
}

test "outlooks of busy issues agree with the model" (seed: u32, as_of: IssueHour) {
  set_time_limit(120s)
  expect_outlooks_as_modeled(busy_rows(seed), :oslo_rain, as_of)
}

// Each issue's intervals measure the same hourly rain, so its numbers agree with one another.
test "a sum is what the rows add up to, if one issue gives them all" (seed: u32, as_of: IssueHour) {
  var rng = random.new(u64(seed))
  rain = List.filled_by(3, _ => List.filled_by(4, _ => rng.below(3)))
  index = index_of(busy_rows(seed).map(row => {
    Row { ..row, number: rain[row.issued][row.span.start..row.span.end].sum() }
  }))

  steps: List<Duration?> = [none, 1h, 2h, 3h]
  for window in spans_up_to(4) {
    :over(period) = window.valid() else continue
    for step in steps {
      wanted = OutlookQuery(Source.oslo_rain.series(), period, moment(as_of), :totals, step)
      (issued, total) = added_up(index.outlook(wanted)) else continue
      :found(from, number, _) =
        outcome_of(index.outlook_sum(wanted).answer) else panic("the rows' issue covers the window")

      // A newer issue may cover the window, and yet none of a fixed step's rows.
      if step is not none and from > issued {
        expect number == rain[from][window.start..window.end].sum()
      } else {
        expect (from, number) == (issued, total)
      }
    }
  }
}

// Returns the rows' issue and what they add up to, if they're all found in the same one.
fn added_up(rows: [OutlookRow]) -> (Int, Int)? {
  var issues = Set<Int>(), sum = 0
  for row in rows {
    :found(issued, number, _) = outcome_of(row.answer) else return none
    issues.add(issued)
    sum += number
  }

  [issued] = issues.keys() else return none
  (issued, sum)
}

test "every set of intervals within three hours agrees with the model" {
  periods = spans_up_to(3).filter(span => span.start < span.end)
  chosen = each(0..64)
  var rows = List<Row>()
  for at, span in periods {
    if ((chosen >> at) & 1) == 1 {
      rows.push(Row { source: :oslo_rain, issued: 0, span, number: at })
    }
  }

  expect_as_modeled(rows, :oslo_rain, 0)
  expect_outlooks_as_modeled(rows, :oslo_rain, 0)
}

test "later issues, repeats and the order of loading change nothing" (seed: u32, as_of: IssueHour) {
  rows = busy_rows(seed)
  known = rows.filter(row => row.issued <= as_of)
  var mixed = rows + rows, rng = random.new(u64(seed))
  rng.shuffle(edit mixed)
  plain = index_of(known)
  disturbed = index_of(mixed)
  for span in spans_up_to(4) {
    expect ask(disturbed, :oslo_rain, span, as_of) == ask(plain, :oslo_rain, span, as_of)
  }
}
