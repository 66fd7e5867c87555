// The shape of a coat's ribbon. Each winter is a column, with the attic above a row for each child.
import ../rules/plan { Plan }
import ../rules/story { Place, place_of }

// Columns stretch to fill the page, while heights are in pixels.
pub const column_width = 100
pub const row_height = 46

const shelf_height = 7

// A ribbon runs level for this far on each side of a column's middle.
const level_reach = 16

// Where a ribbon crosses the middle of a column, and how far it spreads above and below.
data Stop { x: Int, y: Int, spread: Int }

pub fn attic_height(plan: Plan) -> Int { max(row_height, shelf_height * (plan.coats.size + 1)) }

// How far down the attic a coat rests.
pub fn shelf_y(plan: Plan, coat: Size) -> Int {
  attic_height(plan) * (coat + 1) / (plan.coats.size + 1)
}

// A ribbon ends when its coat goes, and begins again if it comes back.
pub fn ribbon_outline(plan: Plan, coat: Size) -> Text {
  var pieces: List<List<Stop>> = [[]]
  for at in 0..plan.winters.size {
    if stop_in(plan, coat, at) is some(stop) {
      pieces[pieces.size - 1].push(stop)
    } else {
      pieces.push([])
    }
  }

  pieces
    .filter(stops => not stops.is_empty())
    .map(stops => "M{edge(stops, 1)}L{edge(stops.reversed(), -1)}z")
    .join("")
}

fn stop_in(plan: Plan, coat: Size, at: Size) -> Stop? {
  x = at * column_width + column_width / 2
  match place_of(plan, coat, at) {
    :not_yet | :gone => none
    :attic => Stop { x, y: shelf_y(plan, coat), spread: 1 }
    :worn(child) => Stop {
      x,
      y: attic_height(plan) + child * row_height + row_height / 2,
      spread: 6,
    }
  }
}

// The upper edge runs to the right, where `way` is 1, and the lower one runs back.
fn edge(stops: [Stop], way: Int) -> Text {
  var path = ""
  for at, stop in stops {
    y = stop.y - way * stop.spread
    if at > 0 {
      last = stops[at - 1]
      between = (last.x + stop.x) / 2
      path.add("C{between} {last.y - way * last.spread} {between} {y} ")
    }

    path.add("{stop.x - way * level_reach} {y}L{stop.x + way * level_reach} {y}")
  }

  path
}
