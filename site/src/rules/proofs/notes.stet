// Why two plans agree for as long as their coats' notes do.
part of plan

// By this winter the two coats were last said to be in the same place, no earlier than `from`.
spec fn are_named_alike(a: Coat, b: Coat, from: Int, year: Year) -> Bool {
  if a.latest_note(year) != b.latest_note(year) { return false }
  if a.latest_note(year) is some(note) { return from <= note.winter }
  a.first_owner == b.first_owner and from <= a.first_winter == b.first_winter
}

// In this winter the same coats fit the same children, and are named alike.
spec fn are_alike_in(a: Plan, b: Plan, from: Int, year: Year) -> Bool {
  require have_one_cast(a, b)

  every child in 0..a.children.size {
    every at, coat in a.coats {
      can_wear(a.children[child], coat, year) == can_wear(b.children[child], b.coats[at], year)
        and if can_wear(a.children[child], coat, year) {
          are_named_alike(coat, b.coats[at], from, year)
        }
    }
  }
}

spec fn agree_between(a: Plan, b: Plan, from: Int, until: Int) -> Bool {
  every year in from..until {
    every child in 0..a.children.size { a.pick_in(year, child) == b.pick_in(year, child) }
  }
}

proof fn alike_plans_agree(a: Plan, b: Plan, from: Year, until: Int) {
  require have_one_cast(a, b) and until <= latest_winter + 1
  require every year: Year {
    if from <= year < until { are_alike_in(a, b, from, year) }
  }

  claim agree_between(a, b, from, until)

  if until > from {
    alike_plans_agree(a, b, from, until - 1)
    next_winter_agrees(a, b, from, until - 1)
  }
}

proof fn next_winter_agrees(a: Plan, b: Plan, from: Year, year: Year) {
  require have_one_cast(a, b) and are_alike_in(a, b, from, year) and agree_between(a, b, from, year)
  claim every child in 0..a.children.size { a.pick_in(year, child) == b.pick_in(year, child) }

  if a.first_year() <= year <= a.last_year() and b.first_year() <= year <= b.last_year() {
    (at_a, at_b) = (year - a.first_year(), year - b.first_year())
    prove every child in 0..a.children.size {
      every coat in 0..a.coats.size {
        bond_in(a.children, a.coats, a.winters[..at_a], year, child, coat)
          == bond_in(b.children, b.coats, b.winters[..at_b], year, child, coat)
      }
    } by {
      same_bond(a, b, from, year, child, coat)
    }

    same_bonds_same_picks(
      a.children,
      a.coats,
      a.winters[..at_a],
      a.winters[at_a],
      b.children,
      b.coats,
      b.winters[..at_b],
      b.winters[at_b],
    )
  } else {
    // One plan leaves this winter out, so nobody could wear a coat in either.
    prove is_idle(a.children, a.coats, year) and is_idle(b.children, b.coats, year)
  }
}

proof fn same_bond(a: Plan, b: Plan, from: Year, year: Year, child: Size, coat: Size) {
  require have_one_cast(a, b) and are_alike_in(a, b, from, year) and agree_between(a, b, from, year)
  require a.first_year() <= year <= a.last_year() and b.first_year() <= year <= b.last_year()
  require child < a.children.size and coat < a.coats.size
  claim bond_in(a.children, a.coats, a.winters[..year - a.first_year()], year, child, coat)
    == bond_in(b.children, b.coats, b.winters[..year - b.first_year()], year, child, coat)

  since = a.coats[coat].latest_note(year)?.winter else a.coats[coat].first_winter
  unworn_by_years(a, coat, since, year)
  unworn_by_years(b, coat, since, year)
}

proof fn unworn_by_years(plan: Plan, coat: Size, since: Int, year: Year) {
  require plan.first_year() <= year <= plan.last_year()
  claim is_unworn(plan.winters[..year - plan.first_year()], coat, since)
    == every earlier in since..year {
      every child in 0..plan.children.size { plan.pick_in(earlier, child) != some(coat) }
    }
}

// Both plans have this winter, and the same cousins wore the same coats before it.
pub spec fn have_one_past(a: Plan, b: Plan, winter: Year) -> Bool {
  (at_a, at_b) = (winter - a.first_year(), winter - b.first_year())
  a.children == b.children
    and a.coats.size == b.coats.size
    and 0 <= at_a < a.winters.size
    and 0 <= at_b < b.winters.size
    and every coat in 0..a.coats.size {
      (every since: Year {
        is_unworn(a.winters[..at_a], coat, since) == is_unworn(b.winters[..at_b], coat, since)
      })
        and every child in 0..a.children.size {
          (at_a > 0 and a.winters[at_a - 1].picks[child] == some(coat))
            == (at_b > 0 and b.winters[at_b - 1].picks[child] == some(coat))
        }
    }
}

pub proof fn notes_leave_the_past_alone(a: Plan, b: Plan, winter: Year) {
  require a.first_year() <= winter <= a.last_year() and b.first_year() <= winter <= b.last_year()
  require a.children == b.children and a.coats.size == b.coats.size
  require every at, coat in a.coats {
    coat.details() == b.coats[at].details() and every year: Year {
      year >= winter or coat.note_for(year) == b.coats[at].note_for(year)
    }
  }

  claim have_one_past(a, b, winter)

  notes_leave_earlier_winters_alone(a, b, winter)
}

pub proof fn same_latest_note(coat: Coat, other: Coat, from: Year, year: Year) {
  require every noted: Year {
    if from <= noted <= year { coat.note_for(noted) == other.note_for(noted) }
  }

  claim if coat.latest_note(year) is some(note) and from <= note.winter {
    other.latest_note(year) == note
  }

  if coat.latest_note(year) is some(note) and from <= note.winter {
    prove coat.note_for(note.winter) == note and other.notes.has(note)
    if other.latest_note(year) is some(rival) {
      prove other.note_for(rival.winter) == rival and coat.notes.has(rival)
    }
  }
}
