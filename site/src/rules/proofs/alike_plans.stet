// Why two plans agree for as long as their coats' notes do. It goes a winter at a time: the same
// past and the same notes give the same bonds, and the same bonds give the same picks.
part of noting

// Nobody wears a coat in a winter that the plan leaves out.
spec fn pick_in(plan: Plan, year: Int, child: Int) -> Pick {
  winter = plan.winters.get(year - plan.first_year()) else return none
  winter.picks.get(child) else none
}

// Each child wears the same coat in both plans, in every winter of `from..until`.
spec fn agree_between(a: Plan, b: Plan, from: Int, until: Int) -> Bool {
  every year in from..until {
    every child in 0..a.children.size { pick_in(a, year, child) == pick_in(b, year, child) }
  }
}

// They have the same cousins in the same order, and coats whose ranges go as high.
spec fn have_one_cast(a: Plan, b: Plan) -> Bool {
  a.children.size == b.children.size
    and a.coats.size == b.coats.size
    and (every at, child in a.children { child.id == b.children[at].id })
    and every at, coat in a.coats { coat.high == b.coats[at].high }
}

// By this winter the two coats were last said to be in the same place, no earlier than `from`.
spec fn are_named_alike(a: Coat, b: Coat, from: Int, year: Year) -> Bool {
  if a.latest_note(year) != b.latest_note(year) { return false }
  if a.latest_note(year) is some(note) { return from <= note.winter }
  a.first_owner == b.first_owner and from <= a.first_winter == b.first_winter
}

// In this winter the same coats fit the same children, and those coats are named alike.
spec fn are_alike_in(a: Plan, b: Plan, from: Int, year: Year) -> Bool {
  require have_one_cast(a, b)

  every child in 0..a.children.size {
    every at, coat in a.coats {
      can_wear(a.children[child], coat, year) == can_wear(b.children[child], b.coats[at], year)
        and if can_wear(a.children[child], coat, year) {
          are_named_alike(coat, b.coats[at], from, year)
        }
    }
  }
}

spec fn winters_before(plan: Plan, year: Year) -> [Winter] {
  require plan.has_winter(year)

  plan.winters[..year - plan.first_year()]
}

spec fn planned_bond(plan: Plan, year: Year, child: Int, coat: Int) -> Bond {
  require plan.has_winter(year)
  require 0 <= child < plan.children.size and 0 <= coat < plan.coats.size

  bond_in(plan.children, plan.coats, winters_before(plan, year), year, child, coat)
}

spec fn have_same_bonds(a: Plan, b: Plan, year: Year) -> Bool {
  require have_one_cast(a, b) and a.has_winter(year) and b.has_winter(year)

  every child in 0..a.children.size {
    every coat in 0..a.coats.size {
      planned_bond(a, year, child, coat) == planned_bond(b, year, child, coat)
    }
  }
}

proof fn alike_plans_agree(a: Plan, b: Plan, from: Year, until: Int) {
  require have_one_cast(a, b) and until <= latest_winter + 1
  require every year: Year {
    if from <= year < until { are_alike_in(a, b, from, year) }
  }

  claim agree_between(a, b, from, until)

  if until > from {
    alike_plans_agree(a, b, from, until - 1)
    next_winter_agrees(a, b, from, until - 1)
  }
}

proof fn next_winter_agrees(a: Plan, b: Plan, from: Year, year: Year) {
  require have_one_cast(a, b) and are_alike_in(a, b, from, year) and agree_between(a, b, from, year)
  claim every child in 0..a.children.size { pick_in(a, year, child) == pick_in(b, year, child) }

  if a.has_winter(year) and b.has_winter(year) {
    alike_coats_have_same_bonds(a, b, from, year)
    bonds_decide_the_picks(a, b, year)
  } else {
    // One plan leaves this winter out, so nobody could wear a coat in either.
    prove is_idle(a.children, a.coats, year) and is_idle(b.children, b.coats, year)
  }
}

proof fn alike_coats_have_same_bonds(a: Plan, b: Plan, from: Year, year: Year) {
  require have_one_cast(a, b) and are_alike_in(a, b, from, year) and agree_between(a, b, from, year)
  require a.has_winter(year) and b.has_winter(year)
  claim have_same_bonds(a, b, year)

  prove every child in 0..a.children.size {
    every coat in 0..a.coats.size {
      planned_bond(a, year, child, coat) == planned_bond(b, year, child, coat)
    }
  } by {
    same_wait(a, b, from, year, coat)
  }
}

proof fn bonds_decide_the_picks(a: Plan, b: Plan, year: Year) {
  require have_one_cast(a, b) and a.has_winter(year) and b.has_winter(year)
  require have_same_bonds(a, b, year)
  claim a.winters[a.position_of(year)].picks == b.winters[b.position_of(year)].picks

  same_bonds_same_picks(
    a.children,
    a.coats,
    winters_before(a, year),
    a.winters[a.position_of(year)],
    b.children,
    b.coats,
    winters_before(b, year),
    b.winters[b.position_of(year)],
  )
}

// While two plans agree, a coat that has gone unworn in one has gone unworn in the other.
proof fn same_wait(a: Plan, b: Plan, from: Year, year: Year, coat: Size) {
  require have_one_cast(a, b) and agree_between(a, b, from, year)
  require a.has_winter(year) and b.has_winter(year)
  claim every since: Year {
    since < from
      or is_unworn(winters_before(a, year), coat, since)
        == is_unworn(winters_before(b, year), coat, since)
  }
}

// If two coats have the same notes from `from` on, and either has one, they have the same latest.
proof fn same_latest_note(a: Coat, b: Coat, from: Year, year: Year) {
  require every noted: Year {
    if from <= noted <= year { a.note_for(noted) == b.note_for(noted) }
  }

  claim if a.latest_note(year) is some(note) and from <= note.winter { b.latest_note(year) == note }
  claim if b.latest_note(year) is some(note) and from <= note.winter { a.latest_note(year) == note }

  // One coat's latest note is among the other's notes too.
  if a.latest_note(year) is some(note) and from <= note.winter {
    prove a.note_for(note.winter) == note and b.notes.has(note)
  }
}
