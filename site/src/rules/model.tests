// The rules as SPEC.md and README.md give them, worked out slowly. This shares nothing with the
// code that it judges but a day's height, which growth.tests holds to a plain rule of its own.
import time { Date }
import ./child { Child }
import ./coat { Coat }
import ./growth { reading_on }
import ./note { Whereabouts }

// The position of each child's coat in one winter.
pub type Outfits = List<Size?>

// What a sharing achieves, with what matters most first: children clothed, coats left with their
// owners, and new coats left with theirs.
pub type Merit = (Int, Int, Int)

pub fn birthday(child: Child, age: Int) -> Date {
  born = child.profile.born
  year = born.year + age
  Date.of(year, born.month, born.day) else Date { year, month: 2, day: 28 }
}

// Returns their least and greatest height in a winter, or none if they're unborn or grown up.
pub fn heights_in(child: Child, year: Int) -> (Int, Int)? {
  start = Date { year, month: 12, day: 1 }
  if start >= birthday(child, 18) { return none }
  heights = start.through(Date { year: year + 1, month: 3, day: 31 })
    .filter(date => date.month != 3 and date >= child.profile.born)
    .map(date => reading_on(child, date.day_number()).height())
  (try heights.min(), try heights.max())
}

pub fn fits(child: Child, coat: Coat, year: Int) -> Bool {
  (low, high) = heights_in(child, year) else return false
  year >= coat.first_winter and not is_gone(coat, year) and coat.low <= low and high <= coat.high
}

pub fn is_gone(coat: Coat, year: Int) -> Bool {
  var has_gone = false
  for note in coat.notes.sorted_by(note => note.winter) {
    if note.winter <= year {
      has_gone = note.whereabouts is not (:with_cousin(_) | :attic)
    }
  }

  has_gone
}

// The latest thing that's known of a coat as a winter begins. `given` has an id, and `worn` the
// position of the child who wore it in the winter before.
pub type News = noted(whereabouts: Whereabouts, is_old: Bool) | given(Int?) | worn(Size) | rested

// Looks back a winter at a time. `earlier` has what was worn in each winter up to the last.
pub fn news_of(coat: Coat, at: Size, year: Int, earlier: [Outfits]) -> News {
  for back in 0..=year - coat.first_winter {
    for note in coat.notes {
      if note.winter == year - back { return :noted(note.whereabouts, note.is_old) }
    }

    if back < earlier.size and earlier[earlier.size - 1 - back].find(some(at)) is some(child) {
      return if back == 0 { :worn(child) } else { :rested }
    }
  }

  :given(coat.first_owner)
}

fn positions(count: Size) -> List<Size> { List.filled_by(count, at => Size(at)) }

// One winter's choices. `merits` says what each coat achieves on each child, if it fits them.
// The other two list the children and the coats by their positions in the order they were added.
pub data Choices { merits: List<List<Merit?>>, eldest_first: List<Size>, largest_first: List<Size> }

// `earlier` has what was worn in each winter up to the last.
pub fn Choices.new(children: [Child], coats: [Coat], year: Int, earlier: [Outfits]) -> Choices {
  Choices {
    merits: List.filled_by(children.size, child => List.filled_by(coats.size, at => {
      coat = coats[at]
      if not fits(children[child], coat, year) { return none }

      // A coat belongs to whoever was said to have it, until somebody wears it.
      some(match news_of(coat, at, year, earlier) {
        :noted(:with_cousin(id), false) | :given(some(id)) if id == children[child].id => (1, 1, 1)
        :noted(:with_cousin(id), true) if id == children[child].id => (1, 1, 0)
        :worn(wearer) if wearer == child => (1, 1, 0)
        else => (1, 0, 0)
      })
    })),
    eldest_first: positions(children.size).sorted_by(at => (children[at].profile.born, at)),
    largest_first: positions(coats.size).sorted_by(at => (-coats[at].high, at)),
  }
}

// Returns none if a coat is on two children, or on one that it doesn't fit.
fn Choices.merit_of(self, outfits: [Size?]) -> Merit? {
  var total = (0, 0, 0)
  for child, outfit in outfits {
    coat = outfit else continue
    if outfits[..child].has(outfit) { return none }
    merit = try @merits[child][coat]
    total = (total.0 + merit.0, total.1 + merit.1, total.2 + merit.2)
  }

  total
}

// Tries every way to dress the children, and lets each in turn choose among the best that remain.
pub fn Choices.outcome(self) -> Outfits {
  var ways: List<Outfits> = [[]]
  for row in @merits {
    options = List.filled_by(row.size + 1, at => if at < row.size { some(Size(at)) } else { none })
    ways = ways
      .flat_map(way => options.map(option => way + [option]))
      .filter(way => @merit_of(way) is not none)
  }

  best = ways.filter_map(way => @merit_of(way)).max()
  ways.retain(way => @merit_of(way) == best)
  for child in @eldest_first {
    coat = @largest_first.first_where(coat => ways.any(way => way[child] == coat)) else continue
    ways.retain(way => way[child] == coat)
  }

  expect ways.size == 1
  ways[0]
}
