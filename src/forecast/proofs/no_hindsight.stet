// The library's main rule, stated for whole runs of the real `add` and `answer`.
//
// A claim can't call `add`, so each rule is a function that's proved to return true. Nothing calls
// them. They're `internal` to keep them from the library's users.
part of forecast

// Loading any values in any order gives the same answer as leaving out those that came too late.
internal fn later_issues_change_nothing(values: [Value], query: Query) -> Bool {
  claim result

  (everything, known_then) = loaded_both_ways(values, query.series, query.as_of)
  everything.answer(query) == known_then.answer(query)
}

// The same goes for which rows an outlook has. Each is a query at the outlook's own moment, so the
// rule above covers its answer.
internal fn later_issues_change_no_rows(values: [Value], outlook: OutlookQuery) -> Bool {
  claim result

  (everything, known_then) = loaded_both_ways(values, outlook.series, outlook.as_of)
  a = everything.outlook_queries(outlook)
  b = known_then.outlook_queries(outlook)
  proof times_agree(everything, a.map(q => q.valid), known_then, b.map(q => q.valid), outlook)
  a == b
}

// And for an outlook's sum.
internal fn later_issues_change_no_sum(values: [Value], outlook: OutlookQuery) -> Bool
    fails NoSumOfReadings {
  claim fails == (outlook.kind == :readings)
  claim if succeeds { result }

  (everything, known_then) = loaded_both_ways(values, outlook.series, outlook.as_of)
  everything.outlook_sum(outlook) == known_then.outlook_sum(outlook)
}

// Returns an index of all the values, and one of just those that were out by `as_of`. The series
// only says which one the claim is about.
fn loaded_both_ways(values: [Value], series: Series, as_of: Moment) -> (Index, Index) {
  claim agree_until(result.0, result.1, series, as_of)

  var everything = Index.new(), known_then = Index.new()
  for value in values {
    invariant agree_until(everything, known_then, series, as_of)

    everything.add(value)
    if value.issued <= as_of { known_then.add(value) }
  }

  (everything, known_then)
}

spec fn agree_until(a: Index, b: Index, series: Series, as_of: Moment) -> Bool {
  every issued: Moment {
    if issued <= as_of { identical(a.issue(series, issued), b.issue(series, issued)) }
  }
}

spec fn know_alike(a: Index, b: Index, outlook: OutlookQuery) -> Bool {
  every issued: Moment {
    every valid: ValidTime {
      a.knew(outlook, issued, valid) == b.knew(outlook, issued, valid)
    }
  }
}

// The rules for an outlook's rows leave no choice, and only ask what the issues that were out
// cover.
proof fn times_agree(
  a: Index,
  in_a: [ValidTime],
  b: Index,
  in_b: [ValidTime],
  outlook: OutlookQuery,
) {
  require agree_until(a, b, outlook.series, outlook.as_of)
  require a.are_valid_times(outlook, in_a), b.are_valid_times(outlook, in_b)
  claim in_a == in_b

  prove every first: List<Moment> {
    every second: List<Moment> {
      if a.are_reading_times(outlook, first) and b.are_reading_times(outlook, second) {
        first == second
      }
    }
  } by {
    readings_agree(a, first, b, second, outlook)
  }

  prove every first: List<Period> {
    every second: List<Period> {
      if a.are_total_rows(outlook, first) and b.are_total_rows(outlook, second) { first == second }
    }
  } by {
    totals_agree(a, first, b, second, outlook, min(first.size, second.size))
    prove first.size == second.size
  }
}

proof fn readings_agree(
  a: Index,
  first: [Moment],
  b: Index,
  second: [Moment],
  outlook: OutlookQuery,
) {
  require know_alike(a, b, outlook)
  require a.are_reading_times(outlook, first), b.are_reading_times(outlook, second)
  claim first == second

  prove every moment: Moment {
    a.has_reading(outlook, moment) == b.has_reading(outlook, moment)
  }

  same_members_sorted(first, second, (x, y) => x < y)
}

proof fn totals_agree(
  a: Index,
  first: [Period],
  b: Index,
  second: [Period],
  outlook: OutlookQuery,
  count: Int,
) {
  require know_alike(a, b, outlook), 0 <= count <= min(first.size, second.size)
  require a.are_total_rows(outlook, first), b.are_total_rows(outlook, second)
  decreases count
  claim every at in 0..count { first[at] == second[at] }

  if count > 0 {
    totals_agree(a, first, b, second, outlook, count - 1)
    rows_agree(a, first[count - 1], b, second[count - 1], outlook)
  }
}

proof fn rows_agree(a: Index, in_a: Period, b: Index, in_b: Period, outlook: OutlookQuery) {
  require know_alike(a, b, outlook), in_a.start == in_b.start
  require in_a.end <= outlook.window.end, in_b.end <= outlook.window.end
  require a.is_total_row(outlook, in_a), b.is_total_row(outlook, in_b)
  claim in_a == in_b

  prove every moment: Moment {
    a.can_total_from(outlook, moment) == b.can_total_from(outlook, moment)
  }

  prove a.is_gap(outlook, in_a) == not a.can_total_from(outlook, in_a.start)
}
