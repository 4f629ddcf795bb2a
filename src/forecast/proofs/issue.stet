// Why an issue's answers depend on what it says, and not on the order in which that was added.
part of issue

pub spec fn Issue.says_the_same(self, other: Issue) -> Bool {
  every valid: ValidTime { @statement(valid) == other.statement(valid) }
}

pub proof fn Issue.covers_alike(self, other: Issue, valid: ValidTime) {
  require @says_the_same(other)
  claim @covers(valid) == other.covers(valid)

  @has_same_intervals(other)
}

// What one of two such issues supports, the other doesn't dispute or give another answer for.
pub proof fn Issue.finds_alike(
  self,
  other: Issue,
  valid: ValidTime,
  amount: Amount,
  terms: [Term],
) {
  require @says_the_same(other), @supports(valid, amount, terms)
  claim not other.disputes(valid)
  claim every its_amount: Amount {
    every its_terms: List<Term> {
      if other.supports(valid, its_amount, its_terms) {
        its_amount == amount and its_terms == terms
      }
    }
  }

  @has_same_intervals(other)
  prove @statement(valid) == other.statement(valid)
  if valid is :over(period) {
    prove every steps: List<Step> {
      if other.intervals.is_chosen(steps, period) { steps == steps_of(terms) }
    } by {
      times_alone_choose(other.intervals, steps, @intervals, steps_of(terms), period)
    }

    prove every its_amount: Amount {
      every its_terms: List<Term> {
        if other.supports(valid, its_amount, its_terms) {
          its_amount == amount and its_terms == terms
        }
      }
    } by {
      prove its_terms == terms
      amount.equals_by_value(its_amount, most_places)
    }
  }
}

proof fn Issue.has_same_intervals(self, other: Issue) {
  require @says_the_same(other)
  claim every period: Period { @intervals.has(period) == other.intervals.has(period) }
}
