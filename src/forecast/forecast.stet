// Keeps forecast values, and answers queries from just those that were out at a given moment.

pub module

part outlook, proofs/no_hindsight, proofs/any_order, proofs/rows

import sorted { SortedMap }
import ./amount { Amount, shortest }
import ./intervals
import ./issue as issues { Finding, Issue }
import ./times { Period, Spacing, ValidTime }

// One quantity at one place. Names are compared exactly.
pub data Series { place: Text, quantity: Text }

// One published number. A correction is a value with a later `issued`.
pub data Value { series: Series, issued: Moment, valid: ValidTime, amount: Amount }

// Asks what the forecast for `valid` was at the moment `as_of`.
pub data Query { series: Series, valid: ValidTime, as_of: Moment }

pub type Answer = found(Forecast) | unavailable(Reason)

// The terms show how a total was worked out. A reading has none.
pub data Forecast { issued: Moment, amount: Amount, terms: List<Term> }

// An accumulation's `sign`, `period` and `amount`.
pub type Term = issues.Term
pub type Sign = intervals.Sign

// Like a forecast, a reason only depends on what had been issued by the query's moment.
pub type Reason =
  | nothing_issued            // There was no issue yet for that place and quantity.
  | not_covered               // There were issues, but none of them covers the valid time.
  | conflict(issued: Moment)  // The newest that does gives two numbers where one is needed.

// Returns the time of the issue that decided this answer, if one did.
pub fn Answer.issued(self) -> Moment? {
  match self {
    :found(forecast) => forecast.issued
    :unavailable(:conflict(issued)) => issued
    :unavailable(:nothing_issued | :not_covered) => none
  }
}

pub type Index { histories: Map<Series, History> }

// Every issue of one series.
type History { issues: Map<Moment, Issue>, first_issued: Moment?, mentions: Mentions }
  claim if @first_issued is some(first) { @issues.has(first) }
  claim every issued, _ in @issues { @first_issued is some(first) and first <= issued }
  claim every issued, issue in @issues {
    every moment: Moment {
      if issue.mentions(moment) { @mentions.has(moment, issued) }
    }
  }
  claim every moment: Moment {
    every issued: Moment {
      if @mentions.has(moment, issued) { @issues.has(issued) }
    }
  }

// For each moment, the issues that have a reading at it, or an interval that starts or ends at it.
// No other issue can answer a query whose valid time starts or ends then.
type Mentions { by_moment: Map<Moment, SortedMap<Moment, ()>> }
  claim every _, listed in @by_moment { listed.is_valid() }

pub fn Index.new() -> Index {
  claim every series: Series {
    every issued: Moment { result.issue(series, issued) is none }
  }

  Index { histories: Map() }
}

// What the index holds for one series and issue time. The claims below are all in these terms.
fn Index.issue(self, series: Series, issued: Moment) -> read Issue? {
  from self

  (try @histories.get(series)).issues.get(issued)
}

// Adds a value. Values may come in any order, and more than once.
pub fn Index.add(edit self, value: Value) {
  claim terminates

  // The value goes into its own issue, and no other issue changes.
  claim identical(
    @issue(value.series, value.issued),
    with_value((old self).issue(value.series, value.issued), value),
  )
  claim every series: Series {
    every issued: Moment {
      (series == value.series and issued == value.issued)
        or identical(@issue(series, issued), (old self).issue(series, issued))
    }
  }

  @histories.get_or_insert(value.series, History.new()).add(value)
}

// For claims, which can't call `Issue.add` themselves since it edits.
fn with_value(before: read Issue?, value: Value) -> Issue? {
  var after = if before is some(issue) { copy issue } else { Issue.new() }
  after.add(value.valid, value.amount)
  after
}

// Answers from the newest issue that was out at `query.as_of` and covers `query.valid`.
pub fn Index.answer(self, query: Query) -> Answer {
  claim terminates

  // The exceptions are in big-number arithmetic. Its exponents only overflow for a number with
  // some 2^56 digits, `big` recurses by halving a number, and a sum by halving its terms.
  claim never panics except [Amount.in_units_of, shortest, "deep recursion"]

  // The answer is what one issue says, and that issue was out.
  claim if result.issued() is some(issued) {
    issued <= query.as_of
      and @issue(query.series, issued) is some(issue)
      and issue.covers(query.valid)
      and result == answer_of(issued, issue.find(query.valid))
  }

  claim if result is :found(forecast) {
    @issue(query.series, forecast.issued) is some(issue)
      and issue.supports(query.valid, forecast.amount, forecast.terms)
  }

  // It's a conflict just when that issue disputes a number that the answer needs.
  claim if result.issued() is some(issued) and @issue(query.series, issued) is some(issue) {
    (result is :unavailable(:conflict(_))) == issue.disputes(query.valid)
  }

  // No newer issue that was out could have answered.
  claim every issued: Moment {
    if issued <= query.as_of
        and @issue(query.series, issued) is some(issue)
        and issue.covers(query.valid) {
      result.issued() is some(chosen) and issued <= chosen
    }
  }

  claim (result is :unavailable(:nothing_issued))
    == every issued: Moment { query.as_of < issued or @issue(query.series, issued) is none }

  Query { series, valid, as_of } = query
  history = @histories.get(series) else return :unavailable(:nothing_issued)
  first = history.first_issued else return :unavailable(:nothing_issued)
  if as_of < first { return :unavailable(:nothing_issued) }

  // The claims speak of the index, and the steps below of this history.
  prove every issued: Moment {
    identical(@issue(series, issued), history.issues.get(issued))
  }

  prove @issue(series, first) is not none
  moment = history.mentions.rarer_end(valid)
  prove every time, other in history.issues {
    if other.covers(valid) { history.mentions.has(moment, time) }
  } by {
    other.mentions_what_it_covers(valid)
  }

  candidates = history.mentions.by_moment.get(moment) else return :unavailable(:not_covered)
  for entry in candidates.iter().at_most(as_of).descending() {
    invariant every left in _rest.entries() { left.key <= as_of and history.issues.has(left.key) }
    invariant every time, other in history.issues {
      if time <= as_of and other.covers(valid) { _rest.entries().any(left => left.key == time) }
    }

    // This issue was out, and no newer one that was out can answer.
    prove entry.key <= as_of
    prove every time, other in history.issues {
      if time <= as_of and other.covers(valid) { time <= entry.key }
    }

    issue = history.issues.get(entry.key) else panic("only issues that were added are mentioned")
    finding = issue.find(valid)
    if finding is not :not_covered { return answer_of(entry.key, finding) }
  }

  // Every issue that was out has been ruled out.
  prove every time, other in history.issues { as_of < time or not other.covers(valid) }
  :unavailable(:not_covered)
}

fn answer_of(issued: Moment, take finding: Finding) -> Answer {
  match take finding {
    :found(amount, terms) => :found(Forecast { issued, amount, terms })
    :conflict => :unavailable(:conflict(issued))
    :not_covered => :unavailable(:not_covered)
  }
}

fn History.new() -> History {
  History { issues: Map(), first_issued: none, mentions: Mentions { by_moment: Map() } }
}

fn History.add(edit self, value: Value) {
  claim identical(@issues.get(value.issued), with_value((old @issues).get(value.issued), value))
  claim every issued: Moment {
    issued == value.issued or identical(@issues.get(issued), (old @issues).get(issued))
  }

  @issues.get_or_insert(value.issued, Issue.new()).add(value.valid, value.amount)
  @first_issued = min(@first_issued else value.issued, value.issued)
  @mentions.add(value.valid.start(), value.issued)
  if value.valid is :over(period) { @mentions.add(period.end, value.issued) }
}

spec fn Mentions.has(self, moment: Moment, issued: Moment) -> Bool {
  @by_moment.get(moment) is some(listed) and listed.has(issued)
}

// Returns the end that fewer issues mention. Totals to date, say, all have the same start.
fn Mentions.rarer_end(self, valid: ValidTime) -> Moment {
  claim result == valid.start() or result == valid.end()

  if @count(valid.end()) < @count(valid.start()) { valid.end() } else { valid.start() }
}

fn Mentions.count(self, moment: Moment) -> Int { @by_moment.get(moment)?.size else 0 }

fn Mentions.add(edit self, moment: Moment, issued: Moment) {
  claim every other: Moment {
    every time: Moment {
      @has(other, time) == ((other == moment and time == issued) or (old self).has(other, time))
    }
  }

  _ = @by_moment.get_or_insert(moment, SortedMap.new()).put(issued, ())
}
