// A plan as each coat or child sees it. Coats, children and winters are known by their positions in
// the plan.
import ./note { Whereabouts }
import ./plan { Plan }
import ./season { Year }
import ./winter { can_wear, is_unworn, need_decides_the_fit, needs_decide_who_fits }

pub type Place = not_yet | attic | gone | worn(child: Size)

// A run of winters that a coat spends in one place.
pub data Turn { place: Place, first: Year, last: Year }

// Why a child has no coat in a winter.
pub type Lack = all_taken | none_fits

pub fn place_of(plan: Plan, coat: Size, at: Size) -> Place {
  require coat < plan.coats.size and at < plan.winters.size

  // A coat is shown on a child exactly when the matching gave it to them.
  claim every child, pick in plan.winters[at].picks {
    (pick == some(coat)) == (result == :worn(child))
  }

  claim if result is :worn(child) {
    child < plan.children.size
      and can_wear(plan.children[child], plan.coats[coat], plan.winters[at].year)
  }

  claim (result == :not_yet) == (plan.winters[at].year < plan.coats[coat].first_winter)
  claim (result == :gone) == plan.coats[coat].is_gone(plan.winters[at].year)

  winter = plan.winters[at]
  if winter.picks.find(some(coat)) is some(child) { return :worn(child) }
  if winter.year < plan.coats[coat].first_winter { return :not_yet }
  if plan.coats[coat].is_gone(winter.year) { :gone } else { :attic }
}

// Returns where a coat was in the winter before the one `at`.
pub fn place_before(plan: Plan, coat: Size, at: Size) -> Place {
  require coat < plan.coats.size and at < plan.winters.size
  claim (result == :not_yet) == (plan.winters[at].year <= plan.coats[coat].first_winter)
  claim every child in 0..plan.children.size {
    (result == :worn(child)) == (at > 0 and plan.winters[at - 1].picks[child] == some(coat))
  }

  if at > 0 { return place_of(plan, coat, at - 1) }
  if plan.coats[coat].first_winter < plan.first_year() { :attic } else { :not_yet }
}

// Returns what a coat's latest note says as the winter `at` begins, unless it's been worn since.
pub fn standing_note(plan: Plan, coat: Size, at: Size) -> Whereabouts? {
  require coat < plan.coats.size and at < plan.winters.size
  spec year = plan.winters[at].year
  claim (result is not none) == any note in plan.coats[coat].notes {
    note.winter <= year and is_unworn(plan.winters[..at], coat, note.winter)
  }

  claim result is none or result == plan.coats[coat].latest_note(year)?.whereabouts

  plan.standing(coat, at, plan.winters[at].year).note?.whereabouts
}

spec fn is_worn(plan: Plan, coat: Size, at: Size) -> Bool {
  require coat < plan.coats.size and at < plan.winters.size

  place_of(plan, coat, at) is :worn(_)
}

spec fn ever_wears(plan: Plan, coat: Size, child: Int) -> Bool {
  require coat < plan.coats.size

  any at in 0..plan.winters.size {
    place_of(plan, coat, at) is :worn(wearer) and wearer == child
  }
}

pub fn winters_served(plan: Plan, coat: Size) -> Int {
  require coat < plan.coats.size
  claim result == range_list(0, plan.winters.size).count(at => is_worn(plan, coat, at))

  // A coat that's never worn would be no use to anyone who's ever without one.
  claim if result == 0 {
    every winter in plan.winters {
      every child, pick in winter.picks {
        pick is not none or not can_wear(plan.children[child], plan.coats[coat], winter.year)
      }
    }
  }

  // Whoever goes without a coat that they could wear sees it on somebody else.
  prove every winter in plan.winters {
    every child, pick in winter.picks {
      if pick is none and can_wear(plan.children[child], plan.coats[coat], winter.year) {
        winter.picks.has(some(coat))
      }
    }
  }

  plan.winters.count(winter => winter.picks.has(some(coat)))
}

// Whether any child could wear the coat in any winter, even if they wear another.
pub fn fits_anyone(plan: Plan, coat: Size) -> Bool {
  require coat < plan.coats.size
  claim result == any year: Year {
    any child in plan.children { can_wear(child, plan.coats[coat], year) }
  }

  wanted = plan.coats[coat]
  prove every winter in plan.winters {
    (any child in plan.children { can_wear(child, wanted, winter.year) })
      == (wanted.is_at_hand(winter.year)
        and any need in winter.needs { need is some(span) and span.is_within(wanted) })
  } by {
    needs_decide_who_fits(plan.children, wanted, winter)
  }

  // The plan has every winter in which it could be worn.
  prove every year: Year {
    if any child in plan.children { can_wear(child, wanted, year) } {
      0 <= year - plan.first_year() < plan.winters.size
        and plan.winters[year - plan.first_year()].year == year
    }
  }

  plan.winters.any(
    winter => wanted.is_at_hand(winter.year)
      and winter.needs.any(need => need is some(span) and span.is_within(wanted))
  )
}

pub fn wearer_count(plan: Plan, coat: Size) -> Int {
  require coat < plan.coats.size
  claim result == range_list(0, plan.children.size).count(child => ever_wears(plan, coat, child))

  var wearers = 0
  for child in 0..plan.children.size {
    if plan.winters.any(winter => winter.picks[child] == some(coat)) { wearers += 1 }
  }

  wearers
}

// The coat is in the turn's place in every one of its winters.
spec fn is_true_turn(plan: Plan, coat: Size, turn: Turn) -> Bool {
  require coat < plan.coats.size

  plan.first_year() <= turn.first <= turn.last <= plan.last_year()
    and turn.place != :not_yet
    and every at, winter in plan.winters {
      if turn.first <= winter.year <= turn.last { place_of(plan, coat, at) == turn.place }
    }
}

// Each turn begins in the winter after the one before it ends, and in another place.
spec fn follow_on(turns: [Turn]) -> Bool {
  every at in 1..turns.size {
    turns[at].first == turns[at - 1].last + 1 and turns[at].place != turns[at - 1].place
  }
}

spec fn covers(turns: [Turn], year: Year) -> Bool {
  turns.size > 0 and turns[0].first <= year <= turns[turns.size - 1].last
}

// Returns a coat's turns, from its first wearer to its last.
pub fn turns_of(plan: Plan, coat: Size) -> List<Turn> {
  require coat < plan.coats.size
  claim every turn in result { is_true_turn(plan, coat, turn) }
  claim follow_on(result)
  claim result.is_empty()
    or result[0].place is :worn(_) and result[result.size - 1].place is :worn(_)

  // No winter in which it's worn is missed, so nobody gives it away while it has a wearer to come.
  claim every at, winter in plan.winters {
    if is_worn(plan, coat, at) { covers(result, winter.year) }
  }

  var turns = List<Turn>()
  for at, winter in plan.winters {
    invariant every turn in turns { is_true_turn(plan, coat, turn) }
    invariant follow_on(turns)
    invariant turns.is_empty()
      or turns[0].place is :worn(_) and turns[turns.size - 1].last == plan.first_year() + at - 1
    invariant every earlier in 0..at {
      if is_worn(plan, coat, earlier) { covers(turns, plan.winters[earlier].year) }
    }

    place = place_of(plan, coat, at)
    if turns.last() is some(turn) and turn.place == place {
      turns[turns.size - 1].last = winter.year
    } else if place is :worn(_) or not turns.is_empty() {
      turns.push(Turn { place, first: winter.year, last: winter.year })
    }
  }

  // Stet 56's JavaScript takes `== some(:attic)` to be true of any place, so this is a pattern.
  while turns.last()?.place is some(:attic | :gone) { turns.pop() }
  turns
}

// Returns the first winter, from the one `at` on, in which someone wears the coat, and who that is.
pub fn next_wearer(plan: Plan, coat: Size, at: Size) -> (Year, Size)? {
  require coat < plan.coats.size and at < plan.winters.size
  claim every later in at..plan.winters.size {
    if is_worn(plan, coat, later) {
      result is some((year, _)) and year <= plan.winters[later].year
    }
  }

  claim if result is some((year, child)) {
    any later in at..plan.winters.size {
      plan.winters[later].year == year and place_of(plan, coat, later) == :worn(child)
    }
  }

  for winter in plan.winters[at..] {
    if winter.picks.find(some(coat)) is some(child) { return (winter.year, child) }
  }

  none
}

// Returns none if the child has a coat in the winter `at`, or has no need of one.
pub fn lack_of(plan: Plan, child: Size, at: Size) -> Lack? {
  require child < plan.children.size and at < plan.winters.size
  spec year = plan.winters[at].year
  spec who = plan.children[child]
  claim (result is not none)
    == (plan.winters[at].picks[child] is none
      and season.first_winter(who) <= year <= season.last_winter(who))
  claim if result is some(lack) {
    (lack == :all_taken) == any coat in plan.coats { can_wear(who, coat, year) }
  }

  // Nobody is sent to buy a coat while one that would do is hanging in the attic.
  claim every position, coat in plan.coats {
    if result is not none and can_wear(who, coat, year) { is_worn(plan, position, at) }
  }

  winter = plan.winters[at]
  need = try winter.needs[child]
  if winter.picks[child] is not none { return none }
  prove every coat in plan.coats {
    can_wear(who, coat, year) == (coat.is_at_hand(year) and need.is_within(coat))
  } by {
    // The need has every height of the winter, so its two ends settle it.
    need_decides_the_fit(who, coat, year, need)
  }

  one_fits = plan.coats.any(coat => coat.is_at_hand(winter.year) and need.is_within(coat))
  if one_fits { :all_taken } else { :none_fits }
}
