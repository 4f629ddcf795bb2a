import random

fn hours(start: Int, end: Int) -> Period {
  Period { start: Moment.epoch() + start * 1h, end: Moment.epoch() + end * 1h }
}

fn hour_of(moment: Moment) -> Int { (moment - Moment.epoch()) / 1h }

// Returns the steps that cover the hours from `start` to `end`, as in "+0..12 -0..6".
fn covering(published: [(Int, Int)], start: Int, end: Int) -> Text? {
  var intervals = Intervals.new()
  for (first, last) in published { intervals.add(hours(first, last)) }
  steps = try intervals.cover(hours(start, end))
  steps
    .map(step => "{step.sign.symbol}{hour_of(step.period.start)}..{hour_of(step.period.end)}")
    .join(" ")
}

test "back-to-back intervals are added" {
  expect covering([(6, 12), (12, 24), (0, 6)], 0, 24) == "+0..6 +6..12 +12..24"
}

test "running totals are subtracted" {
  expect covering([(0, 6), (0, 12), (0, 18)], 6, 18) == "-0..6 +0..18"
  expect covering([(0, 24), (18, 24)], 0, 18) == "+0..24 -18..24"
}

test "running totals that restart are added and subtracted" {
  expect covering([(0, 3), (0, 6), (6, 9), (6, 12)], 3, 9) == "-0..3 +0..6 +6..9"
}

test "a route may leave the period on both sides" {
  expect covering([(0, 4), (0, 20), (8, 20)], 4, 8) == "-0..4 +0..20 -8..20"
}

test "a gap, an overlap or a part of an interval isn't covered" {
  expect covering([(0, 6), (7, 12)], 0, 12) is none
  expect covering([(0, 7), (6, 12)], 0, 12) is none
  expect covering([(0, 12)], 0, each(6, 13)) is none
  expect covering([], 0, 12) is none
}

test "the fewest intervals are used" {
  expect covering([(0, 6), (6, 12), (0, 12)], 0, 12) == "+0..12"
}

test "a tie isn't decided by the order of adding" {
  published = [(0, 4), (4, 12), (0, 8), (8, 12)]
  expect covering(published, 0, 12) == "+0..4 +4..12"
  expect covering(published.reversed(), 0, 12) == "+0..4 +4..12"
}

test "the earliest end may be reached by intervals that lie outside the window" {
  var intervals = Intervals.new()
  for (first, last) in [(0, 4), (0, 20), (8, 20), (4, 10), (5, 11)] {
    intervals.add(hours(first, last))
  }

  ends = intervals.earliest_ends(hours(4, 10)).map((start, end) => (hour_of(start), hour_of(end)))
  expect ends.sorted() == [(4, 8), (8, 10)]
}

// A slow model of which way wins. It searches breadth first from the end, and tries earlier moments
// first. Returns the hours that the route passes, from its start.
fn modeled_route(published: [(Int, Int)], start: Int, end: Int) -> List<Int>? {
  var routes: List<List<Int>> = [[end]], done = 0
  while done < routes.size {
    route = routes[done]
    if route[0] == start { return route }
    others =
      published.filter(((a, b)) => a == route[0] or b == route[0]).map(((a, b)) => a + b - route[0])
    for other in others.sorted() {
      if not routes.any(known => known[0] == other) { routes.push([other] + route) }
    }

    done += 1
  }

  none
}

// These have short intervals, long ones, and a few moments at which many start or end.
fn draw_intervals(edit rng: random.Rng, count: Int) -> List<(Int, Int)> {
  busy = List.filled_by(1 + rng.below(4), _ => rng.below(count))
  kinds = List.filled_by(3, _ => rng.below(3))
  drawn = List.filled_by(rng.below(2 * count), _ => {
    a = rng.below(count)
    b = [a + 1 + rng.below(3), busy[rng.below(busy.size)], rng.below(count)][kinds[rng.below(3)]]
    (min(a, b), max(a, b))
  })

  drawn.filter(((a, b)) => a < b)
}

test "the way that's chosen is the one that a plain search finds first" (seed: u32) {
  var rng = random.new(u64(seed)), intervals = Intervals.new()
  count = 2 + rng.below(60)
  published = draw_intervals(edit rng, count)
  for (first, last) in published { intervals.add(hours(first, last)) }
  for _ in 0..20 {
    start = rng.below(count - 1)
    end = start + 1 + rng.below(count - 1 - start)
    expected = modeled_route(published, start, end).map(route => {
      List.filled_by(route.size - 1, at => {
        (from, to) = (route[at], route[at + 1])
        Step {
          sign: if from < to { :plus } else { :minus },
          period: hours(min(from, to), max(from, to)),
        }
      })
    })

    expect intervals.cover(hours(start, end)) == expected
  }
}

test "of two ways that tie, the one that's earlier next to the end wins" {
  expect covering([(0, 3), (3, 21), (21, 24), (0, 9), (9, 15), (15, 24)], 0, 24)
    == "+0..9 +9..15 +15..24"
}

test "totals to date are used among amounts just where they save terms" {
  published = List.filled_by(8, at => (6 * at, 6 * at + 6)) + [(0, 24), (0, 48)]
  expect covering(published, 24, 36) == "+24..30 +30..36"
  expect covering(published, 24, 48) == "-0..24 +0..48"
  expect covering(published, 18, 48) == "+18..24 -0..24 +0..48"
  expect covering(published, 6, 24) == "-0..6 +0..24"
}

test "a total may cross the point where a running total starts again" {
  expect covering([(24, 40), (0, 16), (0, 8), (24, 32), (0, 24), (24, 48)], 8, 32)
    == "-0..8 +0..24 +24..32"
}

test "a start's earliest end is the first that a plain search can reach" (seed: u32) {
  var rng = random.new(u64(seed)), intervals = Intervals.new()
  published = draw_intervals(edit rng, 20)
  for (first, last) in published { intervals.add(hours(first, last)) }
  (from, to) = (rng.below(8), 12 + rng.below(12))
  found = intervals.earliest_ends(hours(from, to))
  var expected = Map<Int, Int>()
  for start in from..to {
    for end in reverse start + 1..=to {
      if modeled_route(published, start, end) is not none { expected[start] = end }
    }
  }

  expect Map.of_pairs(found.map((start, end) => (hour_of(start), hour_of(end)))) == expected
}
