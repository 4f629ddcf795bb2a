// What one issue says about one quantity at one place. Nothing here can see another issue.
part proofs/issue

import ./amount { Amount, most_places }
import ./intervals { Intervals, Sign, Step, covers_exactly, times_alone_choose }
import ./times { Period, ValidTime }

// What an issue says for a valid time. It's disputed if the issue gave two different numbers.
pub type Statement = agreed(Amount) | disputed

pub type Issue { statements: Map<ValidTime, Statement>, intervals: Intervals }
  claim every period: Period { @intervals.has(period) == @statements.has(:over(period)) }

// A published accumulation that was added to a total, or subtracted from it.
pub data Term { sign: Sign, period: Period, amount: Amount }

// What an issue has to say to a question. A reading has no terms.
pub type Finding = found(amount: Amount, terms: List<Term>) | conflict | not_covered

pub fn Issue.new() -> Issue {
  claim every valid: ValidTime { result.statement(valid) is none }

  Issue { statements: Map(), intervals: Intervals.new() }
}

pub fn Issue.statement(self, valid: ValidTime) -> read Statement? { @statements.get(valid) }

// Whether the issue has a reading at this instant, or intervals that can make up this period.
pub spec fn Issue.covers(self, valid: ValidTime) -> Bool {
  match valid {
    :at(_) => @statements.has(valid)
    :over(period) => @intervals.can_cover(period)
  }
}

pub proof fn Issue.mentions_what_it_covers(self, valid: ValidTime) {
  claim if @covers(valid) { @mentions(valid.start()) and @mentions(valid.end()) }

  if valid is :over(period) { @intervals.cover_needs_both_ends(period) }
}

// Whether the issue has a reading at this moment, or an interval that starts or ends at it.
pub spec fn Issue.mentions(self, moment: Moment) -> Bool {
  @statements.has(:at(moment)) or @intervals.has_end_at(moment)
}

pub fn Issue.add(edit self, valid: ValidTime, amount: Amount) {
  claim never panics
  claim terminates
  claim match (old self).statement(valid) {
    none => @statement(valid) == :agreed(amount)
    some(:agreed(earlier)) if earlier == amount => @statement(valid) == :agreed(amount)
    else => @statement(valid) == :disputed
  }

  claim every other: ValidTime {
    other == valid or @statement(other) == (old self).statement(other)
  }

  claim every moment: Moment {
    if @mentions(moment) {
      (old self).mentions(moment)
        or moment == valid.start()
        or (valid is :over(period) and moment == period.end)
    }
  }

  if edit @statements.get(valid) is some(statement) {
    if statement != :agreed(amount) { statement = :disputed }
    return
  }

  @statements[valid] = :agreed(amount)
  if valid is :over(period) { @intervals.add(period) }
}

// Whether the issue gives this number as a reading, or else gives these terms, which cover the
// period in the fewest intervals and add up to the number.
pub spec fn Issue.supports(self, valid: ValidTime, amount: Amount, terms: [Term]) -> Bool {
  match valid {
    :at(_) => @statement(valid) == :agreed(amount) and terms.size == 0
    :over(period) => covers_exactly(steps_of(terms), period)
      and @intervals.is_fewest(steps_of(terms), period)
      and @intervals.is_chosen(steps_of(terms), period)
      and adds_up_to(terms, amount)
      and every term in terms { @statement(:over(term.period)) == :agreed(term.amount) }
  }
}

// Whether the sum is exact, when the terms are written with any count of places that they all fit.
spec fn adds_up_to(terms: [Term], total: Amount) -> Bool {
  every places: Int {
    if places >= 0 and every term in terms { term.amount.fits(places) } {
      total.fits(places) and total.scaled(places) == terms.sum(term => signed(term, places))
    }
  }
}

spec fn signed(term: Term, places: Int) -> Int {
  if term.sign == :plus { term.amount.scaled(places) } else { -term.amount.scaled(places) }
}

// Whether the issue gave two numbers for this reading, or for one of the intervals that this
// period's total is made of.
pub spec fn Issue.disputes(self, valid: ValidTime) -> Bool {
  match valid {
    :at(_) => @statement(valid) == :disputed
    :over(period) => any steps: List<Step> {
      @intervals.is_chosen(steps, period)
        and (every step in steps { @intervals.has(step.period) })
        and covers_exactly(steps, period)
        and @intervals.is_fewest(steps, period)
        and any step in steps { @statement(:over(step.period)) == :disputed }
    }
  }
}

spec fn steps_of(terms: [Term]) -> List<Step> {
  terms.map(term => Step { sign: term.sign, period: term.period })
}

pub fn Issue.find(self, valid: ValidTime) -> Finding {
  claim if result is :found(amount, terms) { @supports(valid, amount, terms) }
  claim (result is not :not_covered) == @covers(valid)
  claim (result is :conflict) == @disputes(valid)

  match valid {
    :at(moment) => @reading(moment)
    :over(period) => @total(period)
  }
}

// Returns the instants in the window that have a reading, disputed or not, in any order.
pub fn Issue.readings_in(self, window: Period) -> List<Moment> {
  claim every moment: Moment {
    result.has(moment) == (window.start <= moment < window.end and @covers(:at(moment)))
  }

  var moments = List<Moment>()
  for valid, _ in @statements {
    invariant every moment: Moment {
      moments.has(moment)
        == (window.start <= moment < window.end
          and @statements.has(:at(moment))
          and not _rest.has(:at(moment)))
    }

    if valid is :at(moment) and window.start <= moment < window.end { moments.push(moment) }
  }

  moments
}

// For each moment from which the issue can total to a later one in the window, returns the earliest
// of those. Only times count, so a disputed interval does too.
pub fn Issue.earliest_ends(self, window: Period) -> Map<Moment, Moment> {
  claim every start, end in result {
    window.start <= start < end <= window.end and @covers(:over(Period { start, end }))
  }

  claim every period: Period {
    if window.start <= period.start and period.end <= window.end and @covers(:over(period)) {
      result.get(period.start) is some(end) and end <= period.end
    }
  }

  @intervals.earliest_ends(window)
}

fn Issue.reading(self, moment: Moment) -> Finding {
  match @statement(:at(moment)) {
    some(:agreed(amount)) => :found(amount, [])
    some(:disputed) => :conflict
    none => :not_covered
  }
}

fn Issue.total(self, period: Period) -> Finding {
  claim if result is :found(amount, terms) { @supports(:over(period), amount, terms) }
  claim (result is not :not_covered) == @covers(:over(period))
  claim (result is :conflict) == @disputes(:over(period))

  steps = @intervals.cover(period) else return :not_covered
  prove every other: List<Step> {
    if @intervals.is_chosen(other, period) { other == steps }
  } by {
    times_alone_choose(@intervals, other, @intervals, steps, period)
  }

  var terms = List<Term>()
  for at, step in steps {
    invariant steps_of(terms) == steps[..at]

    statement = @statement(:over(step.period)) else panic("each interval has a statement")
    :agreed(amount) = statement else return :conflict
    terms.push(Term { sign: step.sign, period: step.period, amount })
  }

  :found(sum_of(terms), terms)
}

// Adds up each half on its own. With a running sum, one very long number would make every addition
// after it slow.
fn sum_of(terms: [Term]) -> Amount {
  claim adds_up_to(terms, result)
  decreases terms.size

  if terms.is_empty() { return Amount.zero() }
  if terms is [term] {
    return if term.sign == :plus { term.amount } else { term.amount.negated() }
  }

  half = terms.size / 2
  sum_of(terms[..half]).plus(sum_of(terms[half..]))
}
