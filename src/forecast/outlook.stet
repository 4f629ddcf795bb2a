// An outlook is all that was forecast for a window of time, as it stood at a past moment. This only
// chooses its valid times. Each is then answered like any other query.
part of forecast

pub type Kind = readings | totals

// Asks for the whole outlook over `window`, as it stood at the moment `as_of`.
pub type OutlookQuery {
  pub readonly series: Series,
  pub readonly window: Period,
  pub readonly as_of: Moment,
  pub readonly kind: Kind,
  pub readonly step: Spacing?,
}

pub const most_stepped_rows = 100_000

pub data TooManyRows {}

pub TooManyRows is Shown {
  fn text(self) -> Text {
    "that step would give more than {most_stepped_rows.with_commas()} rows"
  }
}

// With a step, that alone chooses the valid times. Otherwise the issues that were out do.
pub fn OutlookQuery.new(
  take series: Series,
  window: Period,
  as_of: Moment,
  kind: Kind,
  step: Spacing? = none,
) -> OutlookQuery fails TooManyRows {
  claim fails
    == (step is some(length)
      and (window.end - window.start).micros().ceil_div(length.micros()) > 100_000)
  claim if succeeds {
    result == OutlookQuery { series: old series, window, as_of, kind, step }
  }

  if step is some(length) and length * most_stepped_rows < window.end - window.start {
    fail TooManyRows {}
  }

  OutlookQuery { series, window, as_of, kind, step }
}

pub data OutlookRow { query: Query, answer: Answer }

// Returns the outlook's rows, earliest first. There's always at least one.
pub fn Index.outlook(self, outlook: OutlookQuery) -> List<OutlookRow> {
  claim result.map(row => row.query) == @outlook_queries(outlook)
  claim every row in result { row.answer == @answer(row.query) }

  @outlook_queries(outlook).map(query => OutlookRow { query, answer: @answer(query) })
}

// Returns just the rows' queries, for a caller that answers them one at a time.
pub fn Index.outlook_queries(self, outlook: OutlookQuery) -> List<Query> {
  claim every query in result {
    query.series == outlook.series and query.as_of == outlook.as_of
  }

  // Totals, with their gaps, count every moment of the window exactly once, and no other.
  claim if outlook.kind == :totals {
    every moment: Moment {
      result.count(query => query.valid is :over(period) and holds(period, moment))
        == if holds(outlook.window, moment) { 1 } else { 0 }
    }
  }

  claim @are_valid_times(outlook, result.map(query => query.valid))

  @valid_times(outlook).map(valid => Query { series: outlook.series, valid, as_of: outlook.as_of })
}

pub data NoSumOfReadings {}

pub NoSumOfReadings is Shown {
  fn text(self) -> Text { "only totals can be added up, and not readings" }
}

// Returns the line that sums up an outlook of totals. Like any total, it comes from one issue, so
// it needn't be what the rows add up to if they name several, or if that issue's numbers disagree.
pub fn Index.outlook_sum(self, outlook: OutlookQuery) -> OutlookRow fails NoSumOfReadings {
  claim fails == (outlook.kind == :readings)
  claim if succeeds {
    result.query == outlook.sum_query() and result.answer == @answer(result.query)
  }

  // It never mixes issues, and never takes a part of the window that wasn't forecast to be dry.
  claim if succeeds and result.answer is :found(sum) {
    sum.issued <= outlook.as_of
      and @issue(outlook.series, sum.issued) is some(issue)
      and issue.supports(:over(outlook.window), sum.amount, sum.terms)
  }

  query = outlook.sum_query()
  OutlookRow { query, answer: @answer(query) }
}

// Returns just the sum's query, which is for the whole window. Adding the rows' values instead
// could mix issues, and give a line that a replay doesn't.
pub fn OutlookQuery.sum_query(self) -> Query fails NoSumOfReadings {
  claim fails == (@kind == :readings)
  claim if succeeds {
    result.series == @series and result.valid == :over(@window) and result.as_of == @as_of
  }

  if @kind == :readings { fail NoSumOfReadings {} }
  Query { series: @series, valid: :over(@window), as_of: @as_of }
}

spec fn holds(period: Period, moment: Moment) -> Bool { period.start <= moment < period.end }

// Whether the periods count each moment from `start` up to `end` once, and no other moment.
spec fn fill(periods: [Period], start: Moment, end: Moment) -> Bool {
  every moment: Moment {
    periods.count(period => holds(period, moment)) == if start <= moment < end { 1 } else { 0 }
  }
}

fn Index.valid_times(self, outlook: OutlookQuery) -> List<ValidTime> {
  claim @are_valid_times(outlook, result)

  match (outlook.kind, outlook.step) {
    (:readings, none) => @reading_times(outlook).map(moment => ValidTime.at(moment))
    (:totals, none) => @total_periods(outlook).map(period => ValidTime.over(period))
    (:readings, some(step)) => split(outlook.window, step).map(period => ValidTime.at(period.start))
    (:totals, some(step)) => split(outlook.window, step).map(period => ValidTime.over(period))
  }
}

// Returns a period for each step through the window. The last may be cut short.
fn split(window: Period, step: Spacing) -> List<Period> {
  claim fill(result, window.start, window.end) and are_steps(result, window, step)

  var periods = List<Period>(), start = window.start
  while start < window.end {
    end = min(start + step, window.end)
    periods.push(Period { start, end })
    start = end
  }

  periods
}

// Returns each instant in the window at which some issue has a reading, or else the window's start.
fn Index.reading_times(self, outlook: OutlookQuery) -> List<Moment> {
  claim @are_reading_times(outlook, result)

  moments = @readings_out(outlook).keys().sorted()
  prove every moment: Moment { moments.has(moment) == @has_reading(outlook, moment) }
  if moments.is_empty() { [outlook.window.start] } else { moments }
}

fn Index.readings_out(self, outlook: OutlookQuery) -> Set<Moment> {
  claim every moment: Moment { result.has(moment) == @has_reading(outlook, moment) }

  var moments = Set<Moment>()
  history = @histories.get(outlook.series) else return moments
  prove every issued: Moment {
    identical(@issue(outlook.series, issued), history.issues.get(issued))
  }

  for issued, issue in history.issues {
    invariant every moment in moments { @has_reading(outlook, moment) }
    invariant every other: Moment {
      every moment: Moment {
        if holds(outlook.window, moment) and @knew(outlook, other, :at(moment)) {
          _rest.has(other) or moments.has(moment)
        }
      }
    }

    if outlook.as_of < issued { continue }
    readings = issue.readings_in(outlook.window)
    prove every moment in readings { @knew(outlook, issued, :at(moment)) }
    moments.extend(readings)
  }

  moments
}

// Returns periods that follow one another through the window. Those that no issue can total are
// gaps.
fn Index.total_periods(self, outlook: OutlookQuery) -> List<Period> {
  claim fill(result, outlook.window.start, outlook.window.end)
  claim @are_total_rows(outlook, result)

  offers = @newest_offers(outlook)
  prove every moment: Moment { offers.has(moment) == @can_total_from(outlook, moment) }
  var periods = List<Period>(), start = outlook.window.start
  while start < outlook.window.end {
    // The rows so far fill the window up to `start`.
    invariant outlook.window.start <= start <= outlook.window.end
    invariant fill(periods, outlook.window.start, start)
    invariant follow_on(periods, outlook.window.start, start)

    end = row_end(offers, start) else outlook.window.end
    prove if offers.get(start) is some(offer) {
      @decides(outlook, offer.issued, Period { start, end })
    } else {
      @is_gap(outlook, Period { start, end })
    }

    periods.push(Period { start, end })
    start = end
  }

  periods
}

// Where a row would end, and the issue that says so.
data Offer { issued: Moment, end: Moment }

// For each moment from which some issue can total within the window, returns the newest one's
// offer.
fn Index.newest_offers(self, outlook: OutlookQuery) -> SortedMap<Moment, Offer> {
  claim @are_offers(outlook, result)
  claim every issued: Moment {
    every period: Period {
      if @can_total(outlook, issued, period) { beats(result, issued, period) }
    }
  }

  var offers = SortedMap<Moment, Offer>.new()
  history = @histories.get(outlook.series) else return offers
  prove every issued: Moment {
    identical(@issue(outlook.series, issued), history.issues.get(issued))
  }

  for issued, issue in history.issues {
    invariant @are_offers(outlook, offers)
    invariant every start: Moment {
      if offers.get(start) is some(offer) { not _rest.has(offer.issued) }
    }

    invariant every other: Moment {
      every period: Period {
        if @can_total(outlook, other, period) { _rest.has(other) or beats(offers, other, period) }
      }
    }

    if issued <= outlook.as_of {
      add_offers(edit offers, issued, issue.earliest_ends(outlook.window))
    }
  }

  offers
}

// Adds an issue's offers, except where a newer issue has made one.
fn add_offers(edit offers: SortedMap<Moment, Offer>, issued: Moment, ends: Map<Moment, Moment>) {
  proved require offers.is_valid()
  claim offers.is_valid()
  claim every start: Moment {
    offers.get(start) == newer((old offers).get(start), issued, ends.get(start))
  }

  spec before = offers
  for start, end in ends {
    invariant offers.is_valid()
    invariant every moment: Moment {
      offers.get(moment) == newer(
        before.get(moment),
        issued,
        if _rest.has(moment) { none } else { ends.get(moment) },
      )
    }

    if offers.get(start) is some(other) and issued < other.issued { continue }
    _ = offers.put(start, Offer { issued, end })
  }
}

spec fn newer(offer: Offer?, issued: Moment, offered_end: Moment?) -> Offer? {
  end = offered_end else return offer
  if offer is some(other) and issued < other.issued { offer } else { Offer { issued, end } }
}

// A row ends where its offer does, or else is a gap up to the next offer, if there is one.
fn row_end(offers: SortedMap<Moment, Offer>, start: Moment) -> Moment? {
  proved require offers.is_valid()
  claim if offers.get(start) is some(offer) {
    result == offer.end
  } else {
    (if result is some(end) { start < end and offers.has(end) }) and every later: Moment {
      if start < later and offers.has(later) { result is some(end) and end <= later }
    }
  }

  if offers.get(start) is some(offer) { return offer.end }
  var rest = offers.iter().greater_than(start)
  rest.next()?.key
}
