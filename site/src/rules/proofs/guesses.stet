// Why a winter's picks are the same once its guesses are saved: each is saved as it was guessed,
// and then makes its coat just what it already was to each child.
part of noting

spec fn has_distinct_ids(plan: Plan) -> Bool {
  have_distinct_ids(plan.children) and every i, a in plan.coats {
    every j, b in plan.coats { i == j or a.id != b.id }
  }
}

spec fn guessed_note(plan: Plan, coat: Size, winter: Year) -> Note {
  require coat < plan.coats.size

  at = plan.position_of(winter)
  is_old = unnoted_standing(plan, coat, at).owner?.is_old else false
  Note { winter, whereabouts: guess_for(plan, coat, at), is_old }
}

// Up to this winter, `noted` is the plan's coat, except that it may have gained its guess.
spec fn is_as_guessed(plan: Plan, at: Size, winter: Year, noted: Coat) -> Bool {
  require at < plan.coats.size

  coat = plan.coats[at]
  are_same_before(coat, noted, winter)
    and (noted.note_for(winter) == coat.note_for(winter)
      or coat.note_for(winter) is none and noted.note_for(winter) == guessed_note(plan, at, winter))
}

// The plan that settles the rows needn't be the one that was shown, but it has the same guesses.
proof fn guesses_are_noted_as_guessed(
  shown: Plan,
  settling: Plan,
  noted: [Coat],
  winter: Year,
  rows: [Noting],
) {
  require shown.children == settling.children and shown.coats == settling.coats
  require has_distinct_ids(shown) and settling.has_winter(winter)
  require are_guesses(shown, winter, rows) and are_noted(settling, winter, rows, noted)
  claim every at in 0..shown.coats.size { is_as_guessed(shown, at, winter, noted[at]) } by {
    same_guess(shown, settling, winter, at)
  }
}

proof fn same_guess(a: Plan, b: Plan, winter: Year, coat: Size) {
  require a.children == b.children and a.coats == b.coats and coat < a.coats.size
  require a.has_winter(winter) and b.has_winter(winter)
  claim unnoted_standing(a, coat, a.position_of(winter))
    == unnoted_standing(b, coat, b.position_of(winter))

  notes_leave_earlier_winters_alone(a, b, winter)
  same_wait(a, b, earliest_winter, winter, coat)
  prove every child in 0..a.children.size {
    pick_in(a, winter - 1, child) == pick_in(b, winter - 1, child)
  }
}

proof fn guessed_notes_keep_the_picks(a: Plan, b: Plan, winter: Year) {
  require a.has_winter(winter) and b.has_winter(winter) and has_distinct_ids(a)
  require a.children == b.children and a.coats.size == b.coats.size
  require every at in 0..a.coats.size { is_as_guessed(a, at, winter, b.coats[at]) }
  claim a.winters[a.position_of(winter)].picks == b.winters[b.position_of(winter)].picks

  notes_leave_earlier_winters_alone(a, b, winter)
  prove every child in 0..a.children.size {
    every coat in 0..a.coats.size {
      planned_bond(a, winter, child, coat) == planned_bond(b, winter, child, coat)
    }
  } by {
    guessed_note_keeps_the_bond(a, b, winter, child, coat)
  }

  bonds_decide_the_picks(a, b, winter)
}

proof fn guessed_note_keeps_the_bond(a: Plan, b: Plan, winter: Year, child: Size, coat: Size) {
  require a.has_winter(winter) and b.has_winter(winter) and has_distinct_ids(a)
  require a.children == b.children and have_one_cast(a, b)
  require child < a.children.size and coat < a.coats.size
  require agree_between(a, b, earliest_winter, winter)
  require is_as_guessed(a, coat, winter, b.coats[coat])
  claim planned_bond(a, winter, child, coat) == planned_bond(b, winter, child, coat)

  if b.coats[coat].note_for(winter) == a.coats[coat].note_for(winter) {
    same_latest_note(a.coats[coat], b.coats[coat], earliest_winter, winter)
    same_wait(a, b, earliest_winter, winter, coat)
  } else {
    // The coat now waits under its guess, so that alone says whose it is and whether it's new.
    prove b.coats[coat].latest_note(winter) == guessed_note(a, coat, winter)
    prove is_unworn(winters_before(b, winter), coat, winter)
    guess_is_gone_as_before(a, winter, coat)
    prove can_wear(a.children[child], a.coats[coat], winter)
      == can_wear(b.children[child], b.coats[coat], winter)
    guess_has_the_bond(a, winter, child, coat)
  }
}

// Nobody wears a coat that's gone, so it's still waiting under the note that says so.
proof fn guess_is_gone_as_before(plan: Plan, winter: Year, coat: Size) {
  require plan.has_winter(winter) and coat < plan.coats.size
  claim guessed_note(plan, coat, winter).whereabouts.is_gone()
    == plan.coats[coat].is_gone(winter - 1)

  if plan.coats[coat].latest_note(winter - 1) is some(note) and note.whereabouts.is_gone() {
    prove every earlier in winters_before(plan, winter) {
      earlier.year < note.winter or plan.coats[coat].is_gone(earlier.year)
    }

    prove is_unworn(winters_before(plan, winter), coat, note.winter)
  }
}

// A coat that has no note for the winter is to each child just what its guess would make it.
proof fn guess_has_the_bond(plan: Plan, winter: Year, child: Size, coat: Size) {
  require has_distinct_ids(plan) and plan.has_winter(winter)
  require child < plan.children.size and coat < plan.coats.size
  require plan.coats[coat].latest_note(winter) == plan.coats[coat].latest_note(winter - 1)

  spec guess = guessed_note(plan, coat, winter)
  claim if can_wear(plan.children[child], plan.coats[coat], winter) {
    planned_bond(plan, winter, child, coat)
      == if guess.cousin() != plan.children[child].id {
        :fits
      } else if guess.is_old {
        :owns_old
      } else {
        :owns_new
      }
  }
}
