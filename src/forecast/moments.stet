// A set of moments that isn't empty. Nearly all have just one or two, and those need no memory of
// their own.

pub type Moments = one([Moment; 1]) | two([Moment; 2]) | few(List<Moment>) | many(Box<Many>)

pub type Many { all: List<Moment>, lookup: Set<Moment> }
  claim every moment: Moment { @lookup.has(moment) == @all.has(moment) }

const most_to_scan = 16

// Returns them in the order that they were added.
pub fn Moments.all(self) -> [Moment] {
  from self

  match self {
    :one(all) => all
    :two(all) => all
    :few(all) => all
    :many(many) => many.all
  }
}

pub fn Moments.has(self, moment: Moment) -> Bool {
  claim result == @all().has(moment)

  if self is :many(many) { many.lookup.has(moment) } else { @all().has(moment) }
}

pub fn Moments.add(edit self, moment: Moment) {
  claim @all()
    == if (old self).has(moment) { (old self).all() } else { (old self).all() + [moment] }

  if @has(moment) { return }
  if edit self is :many(many) {
    many.all.push(moment)
    many.lookup.add(moment)
  } else if self is :one([first]) {
    self = :two([first, moment])
  } else {
    all = @all() + [moment]
    self = if all.size <= most_to_scan {
      :few(all)
    } else {
      :many(Box.of(Many { lookup: Set.of(all), all }))
    }
  }
}
