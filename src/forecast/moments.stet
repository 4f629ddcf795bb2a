// A set of moments that's as small as a list while it's short, as nearly all of them are.

pub type Moments { pub readonly all: List<Moment>, lookup: Box<Set<Moment>>? }
  claim if @lookup is some(set) {
    every moment: Moment { set.has(moment) == @all.has(moment) }
  }

const most_to_scan = 16

pub fn Moments.new() -> Moments {
  claim result.all.is_empty()

  Moments { all: [], lookup: none }
}

pub fn Moments.has(self, moment: Moment) -> Bool {
  claim result == @all.has(moment)

  if @lookup is some(set) { set.has(moment) } else { @all.has(moment) }
}

pub fn Moments.add(edit self, moment: Moment) {
  claim @all == if (old @all).has(moment) { old @all } else { old @all + [moment] }

  if @has(moment) { return }
  @all.push(moment)
  if edit @lookup is some(set) {
    set.add(moment)
  } else if @all.size > most_to_scan {
    @lookup = Box.of(Set.of(@all))
  }
}
