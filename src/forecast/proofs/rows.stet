// Which rows an outlook has, in the terms of what each issue covers.
part of forecast

spec fn Index.are_valid_times(self, outlook: OutlookQuery, times: [ValidTime]) -> Bool {
  match (outlook.kind, outlook.step) {
    (:readings, none) => any moments: List<Moment> {
      @are_reading_times(outlook, moments) and times == moments.map(moment => ValidTime.at(moment))
    }
    (:totals, none) => any periods: List<Period> {
      @are_total_rows(outlook, periods) and times == periods.map(period => ValidTime.over(period))
    }
    (:readings, some(step)) => any periods: List<Period> {
      are_steps(periods, outlook.window, step)
        and times == periods.map(period => ValidTime.at(period.start))
    }
    (:totals, some(step)) => any periods: List<Period> {
      are_steps(periods, outlook.window, step)
        and times == periods.map(period => ValidTime.over(period))
    }
  }
}

// Where this many steps from the window's start lead, in microseconds, if they stop at its end.
spec fn after_steps(window: Period, step: Duration, count: Int) -> Int {
  min(window.start.micros() + count * step.micros(), window.end.micros())
}

spec fn is_step(period: Period, window: Period, step: Duration, at: Int) -> Bool {
  period.start.micros() == after_steps(window, step, at)
    and period.end.micros() == after_steps(window, step, at + 1)
}

spec fn are_steps(periods: [Period], window: Period, step: Duration) -> Bool {
  after_steps(window, step, periods.size) == window.end.micros()
    and every at, period in periods { is_step(period, window, step, at) }
}

// Whether this issue was out, and has a reading for this valid time or can total it.
spec fn Index.knew(self, outlook: OutlookQuery, issued: Moment, valid: ValidTime) -> Bool {
  issued <= outlook.as_of and @issue(outlook.series, issued) is some(issue) and issue.covers(valid)
}

spec fn Index.has_reading(self, outlook: OutlookQuery, moment: Moment) -> Bool {
  holds(outlook.window, moment) and any issued: Moment { @knew(outlook, issued, :at(moment)) }
}

// Whether these are the instants with a reading, in order, or the window's start if there are none.
spec fn Index.are_reading_times(self, outlook: OutlookQuery, moments: [Moment]) -> Bool {
  moments.strictly_sorted((a, b) => a < b)
    and if any moment: Moment { @has_reading(outlook, moment) } {
      every moment: Moment { moments.has(moment) == @has_reading(outlook, moment) }
    } else {
      moments == [outlook.window.start]
    }
}

spec fn Index.can_total(self, outlook: OutlookQuery, issued: Moment, period: Period) -> Bool {
  outlook.window.start <= period.start
    and period.end <= outlook.window.end
    and @knew(outlook, issued, :over(period))
}

spec fn Index.can_total_from(self, outlook: OutlookQuery, start: Moment) -> Bool {
  any issued: Moment {
    any period: Period {
      period.start == start and @can_total(outlook, issued, period)
    }
  }
}

// Whether this issue can total the row. From the row's start, no newer one can total anything, and
// this one can total nothing shorter.
spec fn Index.decides(self, outlook: OutlookQuery, issued: Moment, row: Period) -> Bool {
  @can_total(outlook, issued, row) and every other: Moment {
    every period: Period {
      if period.start == row.start and @can_total(outlook, other, period) {
        other < issued or (other == issued and row.end <= period.end)
      }
    }
  }
}

// Whether no issue can total from any moment of the row, which ends as soon as one can.
spec fn Index.is_gap(self, outlook: OutlookQuery, row: Period) -> Bool {
  (row.end == outlook.window.end or @can_total_from(outlook, row.end)) and every moment: Moment {
    if holds(row, moment) { not @can_total_from(outlook, moment) }
  }
}

spec fn Index.is_total_row(self, outlook: OutlookQuery, row: Period) -> Bool {
  @is_gap(outlook, row) or any issued: Moment { @decides(outlook, issued, row) }
}

spec fn Index.are_total_rows(self, outlook: OutlookQuery, rows: [Period]) -> Bool {
  follow_on(rows, outlook.window.start, outlook.window.end)
    and every row in rows { @is_total_row(outlook, row) }
}

// Whether the first period starts at `start`, each other where the one before it ended, and the
// last ends at `end`.
spec fn follow_on(periods: [Period], start: Moment, end: Moment) -> Bool {
  (if periods.size == 0 {
    start == end
  } else {
    periods[0].start == start and periods[periods.size - 1].end == end
  })
    and (every at in 1..periods.size { periods[at].start == periods[at - 1].end })
    and every period in periods { period.end <= end }
}

// Whether each offer is one that its issue can total.
spec fn Index.are_offers(self, outlook: OutlookQuery, offers: SortedMap<Moment, Offer>) -> Bool {
  offers.is_valid() and every start: Moment {
    if offers.get(start) is some(offer) {
      start < offer.end and @can_total(outlook, offer.issued, Period { start, end: offer.end })
    }
  }
}

// Whether the offer from the period's start is a newer issue's, or this one's and no longer.
spec fn beats(offers: SortedMap<Moment, Offer>, issued: Moment, period: Period) -> Bool {
  offers.get(period.start) is some(offer)
    and (issued < offer.issued or (issued == offer.issued and offer.end <= period.end))
}
