// The order of loading, and repeats, stated for whole runs of the real `add` and `answer`, in
// the same way as the rules in no_hindsight.stet.
part of forecast

// Two lists of the same values give the same answer, however they're ordered or repeated.
internal fn order_and_repeats_change_nothing(
  first: [Value],
  second: [Value],
  query: Query,
) -> Bool {
  proved require have_same_values(first, second)
  claim result

  a = loaded(first)
  b = loaded(second)
  from_a = a.answer(query)
  from_b = b.answer(query)
  spec series = query.series
  prove every issued: Moment { agree_on(a, b, series, issued, query.valid) } by {
    issues_agree(a, first, b, second, series, issued, query.valid)
  }

  prove from_a.issued() == from_b.issued()
  prove from_a == from_b by {
    if from_a.issued() is some(issued)
        and a.issue(series, issued) is some(in_a)
        and b.issue(series, issued) is some(in_b) {
      if from_a is :found(found) {
        in_a.finds_alike(in_b, query.valid, found.amount, found.terms)
      }

      if from_b is :found(found) {
        in_b.finds_alike(in_a, query.valid, found.amount, found.terms)
      }
    }
  }

  from_a == from_b
}

spec fn have_same_values(first: [Value], second: [Value]) -> Bool {
  (every value in first { second.has(value) }) and every value in second { first.has(value) }
}

// An index holds just what was added to it, under the series and issue time that it was added with.
fn loaded(values: [Value]) -> Index {
  claim result.records(values)

  var index = Index.new()
  for at, value in values {
    invariant index.records(values[..at])

    index.add(value)
  }

  index
}

spec fn Index.records(self, values: [Value]) -> Bool {
  every series: Series {
    every issued: Moment {
      (@issue(series, issued) is not none)
          == (any value in values { value.series == series and value.issued == issued })
        and if @issue(series, issued) is some(issue) {
          every valid: ValidTime {
            sums_up(issue.statement(valid), values, series, issued, valid)
          }
        }
    }
  }
}

// Whether the statement is none if no value gives a number here, agreed if they give just one, and
// disputed if they give several.
spec fn sums_up(
  statement: read issues.Statement?,
  values: [Value],
  series: Series,
  issued: Moment,
  valid: ValidTime,
) -> Bool {
  match statement {
    none => every value in values { not is_for(value, series, issued, valid) }
    some(:agreed(amount)) => (any value in values { is_for(value, series, issued, valid) })
      and every value in values {
        if is_for(value, series, issued, valid) { value.amount == amount }
      }
    some(:disputed) => any one in values {
      is_for(one, series, issued, valid) and any other in values {
        is_for(other, series, issued, valid) and other.amount != one.amount
      }
    }
  }
}

spec fn is_for(value: Value, series: Series, issued: Moment, valid: ValidTime) -> Bool {
  value.series == series and value.issued == issued and value.valid == valid
}

spec fn agree_on(a: Index, b: Index, series: Series, issued: Moment, valid: ValidTime) -> Bool {
  if a.issue(series, issued) is some(in_a) {
    b.issue(series, issued) is some(in_b)
      and in_a.says_the_same(in_b)
      and in_a.covers(valid) == in_b.covers(valid)
  } else {
    b.issue(series, issued) is none
  }
}

proof fn issues_agree(
  a: Index,
  first: [Value],
  b: Index,
  second: [Value],
  series: Series,
  issued: Moment,
  valid: ValidTime,
) {
  require a.records(first), b.records(second), have_same_values(first, second)
  claim agree_on(a, b, series, issued, valid)

  if a.issue(series, issued) is some(in_a) and b.issue(series, issued) is some(in_b) {
    in_a.covers_alike(in_b, valid)
  }
}
