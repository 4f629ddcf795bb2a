// The library's main rule, stated for whole runs of the real `add` and `answer`.
part of forecast

// Loading any values in any order gives the same answer as leaving out those that came too late.
pub fn later_issues_change_nothing(values: [Value], query: Query) -> Bool {
  claim result

  var everything = Index.new(), known_then = Index.new()
  for value in values {
    invariant agree_until(everything, known_then, query.series, query.as_of)

    everything.add(value)
    if value.issued <= query.as_of { known_then.add(value) }
  }

  everything.answer(query) == known_then.answer(query)
}

spec fn agree_until(a: Index, b: Index, series: Series, as_of: Moment) -> Bool {
  every issued: Moment {
    if issued <= as_of { identical(a.issue(series, issued), b.issue(series, issued)) }
  }
}
