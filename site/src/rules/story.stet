// A plan as each coat sees it. Coats, children and winters are known by their positions in the
// plan.
import ./plan { Plan }
import ./season { Year }

pub type Place = not_yet | attic | worn(child: Size)

// A run of winters that a coat spends in one place.
pub data Turn { place: Place, first: Year, last: Year }

pub fn place_of(plan: Plan, coat: Size, at: Size) -> Place {
  require coat < plan.coats.size and at < plan.winters.size

  // A coat is shown on a child exactly when the matching gave it to them.
  claim every child, pick in plan.winters[at].picks {
    (pick == some(coat)) == (result == :worn(child))
  }

  winter = plan.winters[at]
  if winter.picks.find(some(coat)) is some(child) { return :worn(child) }
  if winter.year < plan.coats[coat].first_winter { :not_yet } else { :attic }
}

// Returns where a coat was in the winter before the one `at`.
pub fn place_before(plan: Plan, coat: Size, at: Size) -> Place {
  if at > 0 { return place_of(plan, coat, at - 1) }
  if plan.coats[coat].first_winter < plan.first_year() { :attic } else { :not_yet }
}

pub fn winters_served(plan: Plan, coat: Size) -> Int {
  plan.winters.count(winter => winter.picks.has(some(coat)))
}

pub fn wearer_count(plan: Plan, coat: Size) -> Int {
  Set.of(plan.winters.filter_map(winter => winter.picks.find(some(coat)))).size
}

// Returns a coat's turns, from its first wearer to its last.
pub fn turns_of(plan: Plan, coat: Size) -> List<Turn> {
  var turns = List<Turn>()
  for at, winter in plan.winters {
    place = place_of(plan, coat, at)
    if turns.last() is some(turn) and turn.place == place {
      turns[turns.size - 1].last = winter.year
    } else if place is :worn(_) or not turns.is_empty() {
      turns.push(Turn { place, first: winter.year, last: winter.year })
    }
  }

  // Stet 56's JavaScript takes `== some(:attic)` to be true of any place, so this is a pattern.
  if turns.last()?.place is some(:attic) { turns.pop() }
  turns
}

// Returns the first winter, from the one `at` on, in which someone wears the coat, and who that is.
pub fn next_wearer(plan: Plan, coat: Size, at: Size) -> (Year, Size)? {
  for winter in plan.winters[at..] {
    if winter.picks.find(some(coat)) is some(child) { return (winter.year, child) }
  }

  none
}
