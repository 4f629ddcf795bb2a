// What one issue says about one quantity at one place. Nothing here can see another issue.
import ./amount { Amount }
import ./intervals { Intervals, Sign }
import ./times { Period, ValidTime }

// What an issue says for a valid time. It's disputed if the issue gave two different numbers.
pub type Statement = agreed(Amount) | disputed

pub type Issue { statements: Map<ValidTime, Statement>, intervals: Intervals }

// A published accumulation that was added to a total, or subtracted from it.
pub data Term { sign: Sign, period: Period, amount: Amount }

// What an issue has to say to a question. A reading has no terms.
pub type Finding = found(amount: Amount, terms: List<Term>) | conflict | not_covered

pub fn Issue.new() -> Issue { Issue { statements: Map(), intervals: Intervals.new() } }

pub fn Issue.statement(self, valid: ValidTime) -> read Statement? { @statements.get(valid) }

pub fn Issue.add(edit self, valid: ValidTime, amount: Amount) {
  if edit @statements.get(valid) is some(statement) {
    if statement != :agreed(amount) { statement = :disputed }
    return
  }

  @statements[valid] = :agreed(amount)
  if valid is :over(period) { @intervals.add(period) }
}

pub fn Issue.find(self, valid: ValidTime) -> Finding {
  match valid {
    :at(moment) => @reading(moment)
    :over(period) => @total(period)
  }
}

fn Issue.reading(self, moment: Moment) -> Finding {
  match @statement(:at(moment)) {
    some(:agreed(amount)) => :found(amount, [])
    some(:disputed) => :conflict
    none => :not_covered
  }
}

fn Issue.total(self, period: Period) -> Finding {
  steps = @intervals.cover(period) else return :not_covered
  var terms = List<Term>()
  for step in steps {
    statement = @statement(:over(step.period)) else panic("each interval has a statement")
    :agreed(amount) = statement else return :conflict
    terms.push(Term { sign: step.sign, period: step.period, amount })
  }

  :found(sum_of(terms), terms)
}

fn sum_of(terms: [Term]) -> Amount {
  var sum = Amount.zero()
  for term in terms {
    sum = match term.sign {
      :plus => sum.plus(term.amount)
      :minus => sum.plus(term.amount.negated())
    }
  }

  sum
}
