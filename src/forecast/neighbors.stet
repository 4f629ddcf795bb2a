// Which moments an issue's intervals join.
//
// A moment with just one interval is a dead end, which no shortest route passes through. Most ends
// of running totals are, and a search would be slow if their shared start listed them all. So a
// dead end lists the other end of its interval, but may be hidden from that moment's list.
part proofs/neighbors

import ./moments { Moments }

pub type Neighbors { lists: Lists }
  claim every a: Moment {
    every b: Moment {
      if is_listed(@lists, a, b) { a != b and @lists.has(b) }
    }
  }
  claim every _, listed in @lists { listed.all().size > 0 }
  claim hides_only_dead_ends(@lists)

// For each moment at which an interval starts or ends, its neighbors that aren't hidden.
type Lists = Map<Moment, Moments>

pub fn Neighbors.new() -> Neighbors {
  claim result.size() == 0 and every moment: Moment { not result.has(moment) }

  Neighbors { lists: Map() }
}

pub fn Neighbors.has(self, moment: Moment) -> Bool { @lists.has(moment) }

pub fn Neighbors.all(self) -> List<Moment> { @lists.keys() }

pub fn Neighbors.size(self) -> Size { @lists.size }

// Moments are numbered from 0, in the order that they came.
pub fn Neighbors.number_of(self, moment: Moment) -> Size {
  proved require @has(moment)
  claim result < @size() and @moment_at(result) == moment

  @lists.position(moment) else panic("the moment is here")
}

pub fn Neighbors.moment_at(self, number: Size) -> Moment {
  proved require number < @size()
  claim @has(result) and @lists.position(result) == number

  @lists.key_at(number)
}

pub spec fn Neighbors.keeps_numbers_of(self, earlier: Neighbors) -> Bool {
  earlier.size() <= @size()
    and every number in 0..earlier.size() { @moment_at(number) == earlier.moment_at(number) }
}

// Whether an interval has these two ends, in either order.
pub spec fn Neighbors.joins(self, a: Moment, b: Moment) -> Bool {
  opaque

  claim if result { a != b and @has(a) and @has(b) }

  is_listed(@lists, a, b) or is_listed(@lists, b, a)
}

// Whether no interval leads out of these moments.
pub spec fn Neighbors.is_closed(self, side: [Moment]) -> Bool {
  every a: Moment {
    every b: Moment {
      if @joins(a, b) { side.has(a) == side.has(b) }
    }
  }
}

// Whether this is a dead end that `onward` leaves out.
pub spec fn Neighbors.is_hidden(self, moment: Moment) -> Bool {
  opaque

  any other: Moment {
    @joins(moment, other) and not is_listed(@lists, other, moment)
  }
}

spec fn is_listed(lists: Lists, from: Moment, to: Moment) -> Bool {
  opaque

  claim if result { lists.has(from) }

  lists.get(from) is some(listed) and listed.all().has(to)
}

pub proof fn Neighbors.joins_both_ways(self, a: Moment, b: Moment) {
  about @joins(a, b)
  claim @joins(a, b) == @joins(b, a)
}

pub proof fn Neighbors.only_dead_ends_hide(self, moment: Moment, a: Moment, b: Moment) {
  require @joins(a, moment), @joins(moment, b), a != b
  claim not @is_hidden(moment)
}

pub fn Neighbors.are_joined(self, a: Moment, b: Moment) -> Bool {
  claim result == @joins(a, b)

  (@lists.get(a) is some(from_a) and from_a.has(b))
    or (@lists.get(b) is some(from_b) and from_b.has(a))
}

// Returns the moments that one interval leads to from this one. It may leave out dead ends.
pub fn Neighbors.onward(self, moment: Moment) -> [Moment] {
  from self
  claim every other: Moment {
    result.has(other) == (@joins(moment, other) and not @is_hidden(other))
  }

  listed = @lists.get(moment) else return []
  listed.all()
}

// Joins two moments by an interval, and returns their numbers.
pub fn Neighbors.join(edit self, a: Moment, b: Moment) -> (Size, Size) {
  require a != b
  claim every moment: Moment {
    @has(moment) == (moment == a or moment == b or (old self).has(moment))
  }

  claim every from: Moment {
    every to: Moment {
      @joins(from, to)
        == ((from == a and to == b) or (from == b and to == a) or (old self).joins(from, to))
    }
  }

  claim result == (@number_of(a), @number_of(b))
  claim @keeps_numbers_of(old self)

  a_is_new = not @has(a)
  b_is_new = not @has(b)

  // A moment that was here may have been a dead end until now.
  if not a_is_new { unhide(edit @lists, a) }
  if not b_is_new { unhide(edit @lists, b) }
  spec unhidden = @lists

  // A new moment is a dead end, so it's hidden, unless that would leave the other's list empty.
  match (a_is_new, b_is_new) {
    (true, false) => add_to_list(edit @lists, from: a, to: b)
    (false, true) => add_to_list(edit @lists, from: b, to: a)
    else => {
      add_to_list(edit @lists, from: a, to: b)
      add_to_list(edit @lists, from: b, to: a)
    }
  }

  proof dead_ends_stay(unhidden, @lists, a, b)
  (@number_of(a), @number_of(b))
}

// Has all of a moment's neighbors list it. If it's hidden it has just one, so the first is enough.
fn unhide(edit lists: Lists, moment: Moment) {
  proved require lists.has(moment) and hides_only_dead_ends(lists)
  proved require every _, listed in lists { listed.all().size > 0 }
  proved require every other: Moment {
    if is_listed(lists, moment, other) { lists.has(other) }
  }

  claim hides_only_dead_ends(lists)
  claim every _, listed in lists { listed.all().size > 0 }
  claim lists.keys() == (old lists).keys()
  claim every other: Moment { lists.has(other) == (old lists).has(other) }
  claim every from: Moment {
    every to: Moment {
      is_listed(lists, from, to)
        == (is_listed(old lists, from, to) or (to == moment and is_listed(old lists, moment, from)))
    }
  }

  first = lists[moment].all()[0]
  prove is_listed(lists, moment, first)
  add_to_list(edit lists, from: first, to: moment)
}

fn add_to_list(edit lists: Lists, from: Moment, to: Moment) {
  claim every a: Moment {
    every b: Moment {
      is_listed(lists, a, b) == ((a == from and b == to) or is_listed(old lists, a, b))
    }
  }

  claim lists.keys() == (old lists).keys() + if (old lists).has(from) { [] } else { [from] }
  claim every moment: Moment {
    lists.has(moment) == (moment == from or (old lists).has(moment))
  }

  lists.get_or_insert(from, :one([to])).add(to)
}
