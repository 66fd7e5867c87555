// The rules as SPEC.md and README.md give them, worked out slowly. This shares nothing with the
// code that it judges but a day's height, which growth.tests holds to a plain rule of its own.
import time { Date }
import ./child { Child }
import ./coat { Coat }
import ./growth { reading_on }

// The position of each child's coat in one winter.
pub type Outfits = List<Size?>

// What a sharing achieves, with what matters most first: children clothed, coats left with their
// owners, and new coats left with theirs.
pub type Merit = (Int, Int, Int)

pub fn birthday(child: Child, age: Int) -> Date {
  born = child.profile.born
  year = born.year + age
  Date.of(year, born.month, born.day) else Date { year, month: 2, day: 28 }
}

// Returns their least and greatest height in a winter, or none if they're unborn or grown up.
pub fn heights_in(child: Child, year: Int) -> (Int, Int)? {
  start = Date { year, month: 12, day: 1 }
  if start >= birthday(child, 18) { return none }
  heights = start.through(Date { year: year + 1, month: 3, day: 31 })
    .filter(date => date.month != 3 and date >= child.profile.born)
    .map(date => reading_on(child, date.day_number()).height())
  (try heights.min(), try heights.max())
}

pub fn fits(child: Child, coat: Coat, year: Int) -> Bool {
  (low, high) = heights_in(child, year) else return false
  year >= coat.first_winter and coat.low <= low and high <= coat.high
}

fn positions(count: Size) -> List<Size> { List.filled_by(count, at => Size(at)) }

// One winter's choices. `merits` says what each coat achieves on each child, if it fits them.
// The other two list the children and the coats by their positions in the order they were added.
pub data Choices { merits: List<List<Merit?>>, eldest_first: List<Size>, largest_first: List<Size> }

// `earlier` has what was worn in each winter up to the last.
pub fn Choices.new(children: [Child], coats: [Coat], year: Int, earlier: [Outfits]) -> Choices {
  Choices {
    merits: List.filled_by(children.size, child => List.filled_by(coats.size, at => {
      coat = coats[at]
      if not fits(children[child], coat, year) { return none }

      // A coat belongs to whoever was said to have it, until somebody wears it.
      is_new = earlier.all(outfits => not outfits.has(some(at)))
      is_owner = if is_new {
        coat.owner == children[child].id
      } else {
        earlier[earlier.size - 1][child] == at
      }

      some((1, Int(is_owner), Int(is_owner and is_new)))
    })),
    eldest_first: positions(children.size).sorted_by(at => (children[at].profile.born, at)),
    largest_first: positions(coats.size).sorted_by(at => (-coats[at].high, at)),
  }
}

// Returns none if a coat is on two children, or on one that it doesn't fit.
fn Choices.merit_of(self, outfits: [Size?]) -> Merit? {
  var total = (0, 0, 0)
  for child, outfit in outfits {
    coat = outfit else continue
    if outfits[..child].has(outfit) { return none }
    merit = try @merits[child][coat]
    total = (total.0 + merit.0, total.1 + merit.1, total.2 + merit.2)
  }

  total
}

// Tries every way to dress the children, and lets each in turn choose among the best that remain.
pub fn Choices.outcome(self) -> Outfits {
  var ways: List<Outfits> = [[]]
  for row in @merits {
    options = List.filled_by(row.size + 1, at => if at < row.size { some(Size(at)) } else { none })
    ways = ways
      .flat_map(way => options.map(option => way + [option]))
      .filter(way => @merit_of(way) is not none)
  }

  best = ways.filter_map(way => @merit_of(way)).max()
  ways.retain(way => @merit_of(way) == best)
  for child in @eldest_first {
    coat = @largest_first.first_where(coat => ways.any(way => way[child] == coat)) else continue
    ways.retain(way => way[child] == coat)
  }

  expect ways.size == 1
  ways[0]
}
