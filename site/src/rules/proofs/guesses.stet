// Why saving the page's own guesses for a winter changes nobody's coat in it. None of this is run.
part of noting

// Each row is for a coat that has no note for the winter, and says what the page guesses of it.
spec fn are_guesses(plan: Plan, winter: Year, rows: [Noting]) -> Bool {
  plan.first_year() <= winter <= plan.last_year() and every row in rows {
    every at, coat in plan.coats {
      coat.id != row.coat
        or coat.note_for(winter) is none
          and row.whereabouts == guess_for(plan, at, plan.position_of(winter))
    }
  }
}

// `before` is the plan that the page shows. With no rows, there's no change to the family at all.
pub fn guesses_change_no_coat(
  family: Family,
  seen: Family,
  before: Plan,
  this_winter: Year,
  winter: Year,
  rows: List<Noting>,
) -> Bool {
  proved require not rows.is_empty()
  proved require is_plan_for(before, family, winter) and are_guesses(before, winter, rows)
  claim fails or result

  var noted = copy family
  note_as_seen(edit noted, seen, winter, rows)
  after = Plan(noted, this_winter)
  prove before.children == after.children
  prove has_distinct_ids(before)
  prove every settling: Plan {
    if is_plan_for(settling, family, winter) and are_noted(settling, winter, rows, after.coats) {
      every at in 0..before.coats.size { is_as_guessed(before, at, winter, after.coats[at]) }
    }
  } by {
    guesses_are_noted_as_guessed(before, settling, after.coats, winter, rows)
  }

  prove any coat in noted.coats { coat.note_for(winter) is not none }
  prove after.first_year() <= winter <= after.last_year()
  proof guessed_notes_keep_the_picks(before, after, winter)
  after.children == before.children
    and after.winters[after.position_of(winter)].picks
      == before.winters[before.position_of(winter)].picks
}

spec fn has_distinct_ids(plan: Plan) -> Bool {
  (every i, a in plan.children {
    every j, b in plan.children { i == j or a.id != b.id }
  })
    and every i, a in plan.coats {
      every j, b in plan.coats { i == j or a.id != b.id }
    }
}

spec fn guessed_note(plan: Plan, coat: Size, winter: Year) -> Note {
  require coat < plan.coats.size

  whereabouts = guess_for(plan, coat, plan.position_of(winter))
  is_old = unnoted_standing(plan, coat, plan.position_of(winter)).owner?.is_old else false
  Note { winter, whereabouts, is_old }
}

// Up to this winter, `noted` is the plan's coat, except that it may have gained its guess.
spec fn is_as_guessed(plan: Plan, at: Size, winter: Year, noted: Coat) -> Bool {
  require at < plan.coats.size

  coat = plan.coats[at]
  noted.details() == coat.details()
    and (every year: Year {
      year >= winter or coat.note_for(year) == noted.note_for(year)
    })
    and (noted.note_for(winter) == coat.note_for(winter)
      or coat.note_for(winter) is none and noted.note_for(winter) == guessed_note(plan, at, winter))
}

// The plan that settles the rows needn't be the one that was shown, but it has the same guesses.
proof fn guesses_are_noted_as_guessed(
  shown: Plan,
  settling: Plan,
  noted: [Coat],
  winter: Year,
  rows: [Noting],
) {
  require shown.children == settling.children and shown.coats == settling.coats
  require has_distinct_ids(shown) and settling.first_year() <= winter <= settling.last_year()
  require are_guesses(shown, winter, rows) and are_noted(settling, winter, rows, noted)
  claim every at in 0..shown.coats.size { is_as_guessed(shown, at, winter, noted[at]) }

  notes_leave_the_past_alone(shown, settling, winter)
  prove every at in 0..shown.coats.size { is_as_guessed(shown, at, winter, noted[at]) } by {
    same_guess(shown, settling, winter, at)
  }
}

proof fn same_guess(a: Plan, b: Plan, winter: Year, coat: Size) {
  require have_one_past(a, b, winter) and a.coats == b.coats and coat < a.coats.size
  claim guessed_note(a, coat, winter) == guessed_note(b, coat, winter)
}

proof fn guessed_notes_keep_the_picks(a: Plan, b: Plan, winter: Year) {
  require a.first_year() <= winter <= a.last_year() and b.first_year() <= winter <= b.last_year()
  require a.children == b.children and a.coats.size == b.coats.size
  require has_distinct_ids(a)
  require every at in 0..a.coats.size { is_as_guessed(a, at, winter, b.coats[at]) }
  claim a.winters[a.position_of(winter)].picks == b.winters[b.position_of(winter)].picks

  notes_leave_the_past_alone(a, b, winter)
  (at_a, at_b) = (winter - a.first_year(), winter - b.first_year())
  prove every child in 0..a.children.size {
    every coat in 0..a.coats.size {
      bond_in(a.children, a.coats, a.winters[..at_a], winter, child, coat)
        == bond_in(b.children, b.coats, b.winters[..at_b], winter, child, coat)
    }
  } by {
    guessed_note_keeps_the_bond(a, b, winter, child, coat)
  }

  same_bonds_same_picks(
    a.children,
    a.coats,
    a.winters[..at_a],
    a.winters[at_a],
    b.children,
    b.coats,
    b.winters[..at_b],
    b.winters[at_b],
  )
}

proof fn guessed_note_keeps_the_bond(a: Plan, b: Plan, winter: Year, child: Size, coat: Size) {
  require have_one_past(a, b, winter) and child < a.children.size and coat < a.coats.size
  require has_distinct_ids(a) and is_as_guessed(a, coat, winter, b.coats[coat])
  claim bond_in(a.children, a.coats, a.winters[..winter - a.first_year()], winter, child, coat)
    == bond_in(b.children, b.coats, b.winters[..winter - b.first_year()], winter, child, coat)

  if b.coats[coat].note_for(winter) == a.coats[coat].note_for(winter) {
    same_latest_note(a.coats[coat], b.coats[coat], earliest_winter, winter)
    same_latest_note(b.coats[coat], a.coats[coat], earliest_winter, winter)
  } else {
    // The coat now waits under its guess, so that alone says whose it is and whether it's new.
    prove b.coats[coat].latest_note(winter) == guessed_note(a, coat, winter)
    prove is_unworn(b.winters[..winter - b.first_year()], coat, winter)
    guess_has_the_bond(a, winter, child, coat)
  }
}

// A coat that has no note for the winter is to each child just what its guess would make it.
proof fn guess_has_the_bond(plan: Plan, winter: Year, child: Size, coat: Size) {
  require has_distinct_ids(plan) and plan.first_year() <= winter <= plan.last_year()
  require child < plan.children.size and coat < plan.coats.size
  require plan.coats[coat].latest_note(winter) == plan.coats[coat].latest_note(winter - 1)

  spec guess = guessed_note(plan, coat, winter)
  claim if can_wear(plan.children[child], plan.coats[coat], winter) {
    bond_in(
      plan.children,
      plan.coats,
      plan.winters[..winter - plan.first_year()],
      winter,
      child,
      coat,
    )
      == if guess.cousin() != plan.children[child].id {
        :fits
      } else if guess.is_old {
        :owns_old
      } else {
        :owns_new
      }
  }
}
