// What did the forecast for Thursday's rain say on Monday morning?
import /src/forecast/forecast { Index, Query, Series }
import /src/forecast/tables
import /src/forecast/times { format_moment, parse_moment, parse_valid_time }

const archive: Str = embed "forecasts.csv"

fn thursdays_rain(as_of: Moment) -> Text {
  var index = Index.new()
  tables.for_each_value(archive, value => index.add(value))

  query = Query {
    series: Series { place: "Oslo", quantity: "rain_mm" },
    valid: parse_valid_time("2027-01-07T00:00:00Z/2027-01-08T00:00:00Z"),
    as_of,
  }

  match index.answer(query) {
    :found(rain) => "{rain.amount} mm, issued {format_moment(rain.issued)}"
    :unavailable(_) => "unavailable"
  }
}

fn main() {
  Console.print(thursdays_rain(parse_moment("2027-01-04T09:00:00Z")))
}

expect thursdays_rain(parse_moment("2027-01-04T09:00:00Z")) == "3.2 mm, issued 2027-01-04T06:00:00Z"
