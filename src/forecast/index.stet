// Keeps forecast values, and answers queries from just those that were out at a given moment.
import sorted { SortedMap }
import ./amount { Amount }
import ./issue { Issue, Term }
import ./times { ValidTime }

// One quantity at one place. Names are compared exactly.
pub data Series { place: Text, quantity: Text }

// One published number. A correction is a value with a later `issued`.
pub data Value { series: Series, issued: Moment, valid: ValidTime, amount: Amount }

// Asks what the forecast for `valid` was at the moment `as_of`.
pub data Query { series: Series, valid: ValidTime, as_of: Moment }

pub type Answer = found(Forecast) | unavailable(Reason)

// The terms show how a total was worked out. A reading has none.
pub data Forecast { issued: Moment, amount: Amount, terms: List<Term> }

// Like a forecast, a reason only depends on what had been issued by the query's moment.
pub type Reason =
  | nothing_issued            // There was no issue yet for that place and quantity.
  | not_covered               // There were issues, but none of them covers the valid time.
  | conflict(issued: Moment)  // The newest that does gives two numbers where one is needed.

pub type Index { histories: Map<Series, History> }

// Every issue of one series.
type History {
  issues: Map<Moment, Issue>,
  first_issued: Moment,

  // For each moment, the issues that have a reading at it, or an interval that starts or ends at
  // it. No other issue can answer a query whose valid time starts then.
  mentions: Map<Moment, SortedMap<Moment, ()>>,
}

pub fn Index.new() -> Index { Index { histories: Map() } }

// Adds a value. Values may come in any order, and more than once.
pub fn Index.add(edit self, value: Value) {
  @histories.get_or_insert(value.series, History.new(value.issued)).add(value)
}

// Answers from the newest issue that was out at `query.as_of` and covers `query.valid`.
pub fn Index.answer(self, query: Query) -> Answer {
  history = @histories.get(query.series) else return :unavailable(:nothing_issued)
  history.answer(query.valid, query.as_of)
}

fn History.new(first_issued: Moment) -> History {
  History { issues: Map(), first_issued, mentions: Map() }
}

fn History.add(edit self, value: Value) {
  @issues.get_or_insert(value.issued, Issue.new()).add(value.valid, value.amount)
  @first_issued = min(@first_issued, value.issued)
  @mention(value.valid.start(), value.issued)
  if value.valid is :over(period) { @mention(period.end, value.issued) }
}

fn History.mention(edit self, moment: Moment, issued: Moment) {
  _ = @mentions.get_or_insert(moment, SortedMap.new()).put(issued, ())
}

fn History.answer(self, valid: ValidTime, as_of: Moment) -> Answer {
  if as_of < @first_issued { return :unavailable(:nothing_issued) }

  candidates = @mentions.get(valid.start()) else return :unavailable(:not_covered)
  for entry in candidates.iter().at_most(as_of).descending() {
    issued = entry.key
    issue = @issues.get(issued) else panic("only issues that were added are mentioned")
    match issue.find(valid) {
      :found(amount, terms) => return :found(Forecast { issued, amount, terms })
      :conflict => return :unavailable(:conflict(issued))
      :not_covered => {}
    }
  }

  :unavailable(:not_covered)
}
