// Keeps forecast values, and answers queries from just those that were out at a given moment.
import sorted { SortedMap }
import ./amount { Amount }
import ./issue { Issue, Term }
import ./times { ValidTime }

// One quantity at one place. Names are compared exactly.
pub data Series { place: Text, quantity: Text }

// One published number. A correction is a value with a later `issued`.
pub data Value { series: Series, issued: Moment, valid: ValidTime, amount: Amount }

// Asks what the forecast for `valid` was at the moment `as_of`.
pub data Query { series: Series, valid: ValidTime, as_of: Moment }

pub type Answer = found(Forecast) | unavailable(Reason)

// The terms show how a total was worked out. A reading has none.
pub data Forecast { issued: Moment, amount: Amount, terms: List<Term> }

// Like a forecast, a reason only depends on what had been issued by the query's moment.
pub type Reason =
  | nothing_issued            // There was no issue yet for that place and quantity.
  | not_covered               // There were issues, but none of them covers the valid time.
  | conflict(issued: Moment)  // The newest that does gives two numbers where one is needed.

pub type Index { issues: Map<Series, SortedMap<Moment, Issue>> }

pub fn Index.new() -> Index { Index { issues: Map() } }

// Adds a value. Values may come in any order, and more than once.
pub fn Index.add(edit self, value: Value) {
  edit issues = @issues.get_or_insert(value.series, SortedMap.new())
  issues.get_or_insert(value.issued, Issue.new()).add(value.valid, value.amount)
}

// Answers from the newest issue that was out at `query.as_of` and covers `query.valid`.
pub fn Index.answer(self, query: Query) -> Answer {
  issues = @issues.get(query.series) else return :unavailable(:nothing_issued)
  var reason = Reason.nothing_issued
  for entry in issues.iter().at_most(query.as_of).descending() {
    match entry.value.find(query.valid) {
      :found(amount, terms) => return :found(Forecast { issued: entry.key, amount, terms })
      :conflict => return :unavailable(:conflict(entry.key))
      :not_covered => reason = :not_covered
    }
  }

  :unavailable(reason)
}
