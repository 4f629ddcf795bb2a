import random
import ./times { Period, parse_step }

// These tests count time in hours.
fn hour(n: Int) -> Moment { Moment.epoch() + n * 1h }

fn at(n: Int) -> ValidTime { :at(hour(n)) }

fn over(start: Int, end: Int) -> ValidTime { :over(Period { start: hour(start), end: hour(end) }) }

fn oslo() -> Series { Series { place: "Oslo", quantity: "rain" } }

// Each row has an issue time, a valid time and an amount.
fn index_of(rows: [(Int, ValidTime, Int)]) -> Index {
  var index = Index.new()
  for (issued, valid, n) in rows {
    index.add(Value { series: oslo(), issued: hour(issued), valid, amount: Amount.from_int(n) })
  }

  index
}

fn Index.ask(self, valid: ValidTime, as_of: Int) -> Answer {
  @answer(Query { series: oslo(), valid, as_of: hour(as_of) })
}

fn is_found(answer: Answer, n: Int, issued: Int) -> Bool {
  answer is :found(found) and found.amount == Amount.from_int(n) and found.issued == hour(issued)
}

test "a query sees the newest issue that was out" {
  index = index_of([(12, at(72), 5), (0, at(72), 3), (6, at(72), 4)])
  expect index.ask(at(72), -1) == :unavailable(:nothing_issued)
  expect is_found(index.ask(at(72), 5), 3, issued: 0)
  expect is_found(index.ask(at(72), 11), 4, issued: 6)
  expect is_found(index.ask(at(72), 1_000_000), 5, issued: 12)
}

test "a correction counts from the very moment that it's issued" {
  index = index_of([(0, at(72), 30), (1, at(72), 3)])
  just_before = Query { series: oslo(), valid: at(72), as_of: hour(1) - 1us }
  expect is_found(index.answer(just_before), 30, issued: 0)
  expect is_found(index.ask(at(72), 1), 3, issued: 1)
}

test "a newer issue that doesn't reach the valid time is passed over" {
  index = index_of([(0, at(72), 3), (6, at(12), 9)])
  expect is_found(index.ask(at(72), 7), 3, issued: 0)
}

test "nothing is interpolated between readings" {
  expect index_of([(0, at(6), 1), (0, at(12), 3)]).ask(at(9), 0) == :unavailable(:not_covered)
}

test "readings and accumulations never stand in for each other" {
  expect index_of([(0, over(6, 12), 1)]).ask(at(each(6, 9, 12)), 0) == :unavailable(:not_covered)
  expect index_of([(0, at(6), 1), (0, at(12), 3)]).ask(over(6, 12), 0) == :unavailable(:not_covered)
}

test "other places and quantities aren't seen" {
  series = each(Series { ..oslo(), place: "oslo" }, Series { ..oslo(), quantity: "snow" })
  expect index_of([(0, at(6), 1)]).answer(Query { series, valid: at(6), as_of: hour(0) })
    == :unavailable(:nothing_issued)
}

test "a repeated value is harmless, but two different ones are a conflict" {
  index = index_of([(0, at(9), 1), (0, at(9), 1), (1, at(9), 2), (1, at(9), 3), (1, at(9), 2)])
  expect is_found(index.ask(at(9), 0), 1, issued: 0)
  expect index.ask(at(9), 1) == :unavailable(:conflict(hour(1)))
}

test "a later issue settles a conflict" {
  index = index_of([(1, at(9), 2), (1, at(9), 3), (2, at(9), 4)])
  expect is_found(index.ask(at(9), 2), 4, issued: 2)
}

test "a total shows the intervals that it was built from" {
  index = index_of([(0, over(0, 6), 2), (0, over(0, 12), 7)])
  terms: List<Term> = [
    Term {
      sign: :minus,
      period: Period { start: hour(0), end: hour(6) },
      amount: Amount.from_int(2),
    },
    Term {
      sign: :plus,
      period: Period { start: hour(0), end: hour(12) },
      amount: Amount.from_int(7),
    },
  ]
  expect index.ask(over(6, 12), 0)
    == :found(Forecast { issued: hour(0), amount: Amount.from_int(5), terms })
}

test "a total never mixes issues" {
  index = index_of([(0, over(0, 6), 1), (1, over(6, 12), 2)])
  expect index.ask(over(0, 12), 1) == :unavailable(:not_covered)
}

test "a total comes from the newest issue that covers all of it" {
  index = index_of([(0, over(0, 6), 1), (0, over(6, 12), 2), (1, over(6, 12), 20)])
  expect is_found(index.ask(over(6, 12), 1), 20, issued: 1)
  expect is_found(index.ask(over(0, 12), 1), 3, issued: 0)
}

test "a newer sum beats an older published total" {
  index = index_of([(0, over(0, 12), 9), (1, over(0, 6), 1), (1, over(6, 12), 2)])
  expect is_found(index.ask(over(0, 12), 1), 3, issued: 1)
}

test "a conflict only spoils the totals that use it" {
  index = index_of([(0, over(0, 6), 1), (0, over(6, 12), 2), (0, over(6, 12), 3)])
  expect is_found(index.ask(over(0, 6), 0), 1, issued: 0)
  expect index.ask(over(0, 12), 0) == :unavailable(:conflict(hour(0)))
}

test "a difference below zero is reported as it is" {
  expect is_found(index_of([(0, over(0, 6), 5), (0, over(0, 12), 4)]).ask(over(6, 12), 0), -1, 0)
}

// Returns the fewest intervals between each two hours, by Floyd and Warshall's method. It's `hours`
// if they aren't joined.
fn distances(spans: [(Int, Int)], hours: Int) -> List<List<Int>> {
  var between = List.filled(hours, List.filled(hours, hours))
  for (start, end) in spans {
    between[start][end] = 1
    between[end][start] = 1
  }

  for via in 0..hours {
    for a in 0..hours {
      for b in 0..hours {
        between[a][b] = min(between[a][b], between[a][via] + between[via][b])
      }
    }
  }

  between
}

// These issues are too large for model.tests. Their intervals all measure the same hourly rain, so
// a total has one right number, however it's covered.
test "a wide issue gives the true total in the fewest intervals, in any order" (seed: u32) {
  hours = 16
  var rng = random.new(u64(seed)), spans = List<(Int, Int)>()
  rain = List.filled_by(hours, _ => rng.below(2000) - 1000)
  for _ in 0..8 + rng.below(24) {
    (a, b) = (rng.below(hours), rng.below(hours))
    if a != b { spans.push((min(a, b), max(a, b))) }
  }

  rows = spans.map(((start, end)) => (0, over(start, end), rain[start..end].sum()))
  var mixed = rows + rows
  rng.shuffle(edit mixed)
  (index, disturbed, fewest) = (index_of(rows), index_of(mixed), distances(spans, hours))
  for end in 1..hours {
    for start in 0..end {
      answer = index.ask(over(start, end), 0)
      expect answer == disturbed.ask(over(start, end), 0)
      if fewest[start][end] == hours {
        expect answer == :unavailable(:not_covered)
      } else {
        expect is_found(answer, rain[start..end].sum(), issued: 0)
        expect answer is :found(found) and found.terms.size == fewest[start][end]
      }
    }
  }
}

test "a year's total is built from its hours, unless one is missing" {
  var rows = List.filled_by(8760, n => (0, over(n, n + 1), 2))
  expect is_found(index_of(rows).ask(over(0, 8760), 0), 17_520, issued: 0)
  _ = rows.remove(4000)
  expect index_of(rows).ask(over(0, 8760), 0) == :unavailable(:not_covered)
}

test "a disputed interval isn't gone around, and is harmless off the shortest way" {
  halves = [(0, over(0, 6), 1), (0, over(6, 12), 2), (0, over(0, 12), 3)]
  expect index_of(halves + [(0, over(0, 12), 4)]).ask(over(0, 12), 0)
    == :unavailable(:conflict(hour(0)))
  expect is_found(index_of(halves + [(0, over(0, 6), 4)]).ask(over(0, 12), 0), 3, issued: 0)
}

test "an outlook pairs each of its queries with that query's answer" {
  index = index_of([(1, at(12), 5), (0, at(6), 3), (2, at(9), 4)])
  window = Period { start: hour(0), end: hour(24) }
  rows = index.outlook(OutlookQuery(oslo(), window, as_of: hour(1), kind: :readings))
  expect rows.map(row => row.query.valid) == [at(6), at(12)]
  expect is_found(rows[0].answer, 3, issued: 0) and is_found(rows[1].answer, 5, issued: 1)
}

test "a step may give 100,000 rows, and not one more" {
  kind = each(Kind.all)
  most = OutlookQuery(oslo(), Period { start: hour(0), end: hour(100_000) }, hour(0), kind, 1h)
  expect Index.new().outlook_queries(most).size == 100_000

  longer = Period { start: hour(0), end: hour(100_000) + 1us }
  expect OutlookQuery(oslo(), longer, hour(0), kind, 1h) fails TooManyRows {}
}

test "the longest step spans the longest window" {
  longest = parse_step("{"9".repeat(30)}h")
  window = Period { start: hour(0) - longest, end: hour(0) + longest }
  queries = Index.new().outlook_queries(OutlookQuery(oslo(), window, hour(0), :totals, longest))
  expect queries.map(query => query.valid) == [:over(window)]
}

fn day_outlook(kind: Kind, step: Spacing? = none) -> OutlookQuery {
  OutlookQuery(oslo(), Period { start: hour(0), end: hour(24) }, as_of: hour(1), kind, step)
}

test "an outlook's sum is for its whole window, with a step or without" {
  index = index_of([(1, over(0, 12), 1), (1, over(12, 24), 2), (2, over(0, 24), 9)])
  sum = index.outlook_sum(day_outlook(:totals, each(none, 12h, 48h)))
  expect sum.query == Query { series: oslo(), valid: over(0, 24), as_of: hour(1) }
  expect is_found(sum.answer, 3, issued: 1)
}

test "an outlook's sum never mixes issues, though its rows name several" {
  outlook = day_outlook(:totals, each(none, 12h))
  halves = [(1, over(0, 12), 10), (0, over(12, 24), 2)]
  expect index_of(halves).outlook_sum(outlook).answer == :unavailable(:not_covered)
  expect is_found(index_of(halves + [(0, over(0, 12), 1)]).outlook_sum(outlook).answer, 3, 0)
}

test "an outlook of readings has no sum" {
  index = index_of([(0, at(6), 1), (0, over(0, 24), 2)])
  expect index.outlook_sum(day_outlook(:readings, each(none, 6h))) fails NoSumOfReadings {}
}
