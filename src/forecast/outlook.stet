// An outlook is all that was forecast for a window of time, as it stood at a past moment. This only
// chooses its valid times. Each is then answered like any other query.
part of forecast

pub type Kind = readings

// Asks for the whole outlook over `window`, as it stood at the moment `as_of`.
pub data OutlookQuery { series: Series, window: Period, as_of: Moment, kind: Kind }

pub data OutlookRow { query: Query, answer: Answer }

// Returns the outlook's rows, earliest first. There's always at least one.
pub fn Index.outlook(self, outlook: OutlookQuery) -> List<OutlookRow> {
  @outlook_queries(outlook).map(query => OutlookRow { query, answer: @answer(query) })
}

// Returns just the rows' queries, for a caller that answers them one at a time.
pub fn Index.outlook_queries(self, outlook: OutlookQuery) -> List<Query> {
  @valid_times(outlook).map(valid => Query { series: outlook.series, valid, as_of: outlook.as_of })
}

fn Index.valid_times(self, outlook: OutlookQuery) -> List<ValidTime> {
  match outlook.kind {
    :readings => @reading_times(outlook).map(moment => ValidTime.at(moment))
  }
}

// Returns each instant in the window at which some issue has a reading, or else the window's start.
fn Index.reading_times(self, outlook: OutlookQuery) -> List<Moment> {
  var moments = Set<Moment>()
  if @histories.get(outlook.series) is some(history) {
    for issued, issue in history.issues {
      if issued <= outlook.as_of { moments.extend(issue.readings_in(outlook.window)) }
    }
  }

  if moments.is_empty() { [outlook.window.start] } else { moments.keys().sorted() }
}
