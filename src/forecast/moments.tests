test "it holds each moment once, however many there are" (hours: List<u8>, extra: u8) {
  var moments = Moments.one([Moment.epoch()]), model = Set.of([Moment.epoch()])
  for hour in hours.map(drawn => Int(drawn)) + List.filled_by(extra % 40, at => at * 3) {
    moment = Moment.epoch() + hour * 1h
    expect moments.has(moment) == model.has(moment)
    moments.add(moment)
    model.add(moment)
  }

  expect moments.all() == model.keys() and model.all(moment => moments.has(moment))
}
