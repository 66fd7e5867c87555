// The three things that are proved of what notes do to a plan. The lemmas for the first two are in
// alike_plans.stet, and those for the third are in guesses.stet. None of this is run.
part of noting

// 1. A note never changes who wears what in an earlier winter.

pub proof fn notes_leave_earlier_winters_alone(a: Plan, b: Plan, winter: Year) {
  require differ_only_in_later_notes(a, b, winter)
  claim agree_between(a, b, earliest_winter, winter)

  prove every year: Year {
    every at, coat in a.coats {
      if year < winter { coat.latest_note(year) == b.coats[at].latest_note(year) }
    }
  } by {
    same_latest_note(coat, b.coats[at], earliest_winter, year)
  }

  alike_plans_agree(a, b, earliest_winter, winter)
}

// The two plans differ only in their notes for `winter` and later ones.
spec fn differ_only_in_later_notes(a: Plan, b: Plan, winter: Year) -> Bool {
  a.children == b.children
    and a.coats.size == b.coats.size
    and every at, coat in a.coats { are_same_before(coat, b.coats[at], winter) }
}

spec fn are_same_before(a: Coat, b: Coat, winter: Year) -> Bool {
  a.details() == b.details()
    and every year: Year { year >= winter or a.note_for(year) == b.note_for(year) }
}

// 2. Once every coat is accounted for, who wore what before makes no difference.

// The two plans may have had any heights, notes and owners before `winter`. From then on, the same
// coats fit the same cousins and have the same notes, and those still to come are for the same
// owners.
pub proof fn noting_every_coat_cuts_off_the_past(a: Plan, b: Plan, winter: Year) {
  require have_one_cast(a, b)
  require every at, coat in a.coats {
    other = b.coats[at]
    is_accounted_for(coat, winter)
      and is_accounted_for(other, winter)
      and coat.first_winter == other.first_winter
      and (coat.first_winter <= winter or coat.first_owner == other.first_owner)
      and every year: Year {
        year < winter
          or coat.note_for(year) == other.note_for(year) and every child in 0..a.children.size {
            can_wear(a.children[child], coat, year) == can_wear(b.children[child], other, year)
          }
      }
  }

  claim agree_between(a, b, winter, latest_winter + 1)

  prove every year: Year {
    every at, coat in a.coats {
      if winter <= year and coat.is_at_hand(year) and b.coats[at].is_at_hand(year) {
        are_named_alike(coat, b.coats[at], winter, year)
      }
    }
  } by {
    same_latest_note(coat, b.coats[at], winter, year)
  }

  alike_plans_agree(a, b, winter, latest_winter + 1)
}

// It's noted for this winter, or gone, or still to come.
spec fn is_accounted_for(coat: Coat, winter: Year) -> Bool {
  coat.note_for(winter) is not none or coat.is_gone(winter) or coat.first_winter > winter
}

// 3. Saving the page's own guesses for a winter changes nobody's coat in it.

// `before` is the plan that the page shows. With no rows, there's no change to the family at all.
pub fn guesses_change_no_coat(
  family: Family,
  seen: Family,
  before: Plan,
  this_winter: Year,
  winter: Year,
  rows: List<Noting>,
) -> Bool {
  proved require not rows.is_empty()
  proved require is_plan_for(before, family, winter) and are_guesses(before, winter, rows)
  claim fails or result

  var noted = copy family
  note_as_seen(edit noted, seen, winter, rows)
  after = Plan(noted, this_winter)
  prove before.children == after.children
  prove has_distinct_ids(before)
  prove every settling: Plan {
    if is_plan_for(settling, family, winter) and are_noted(settling, winter, rows, after.coats) {
      every at in 0..before.coats.size { is_as_guessed(before, at, winter, after.coats[at]) }
    }
  } by {
    guesses_are_noted_as_guessed(before, settling, after.coats, winter, rows)
  }

  // The first row leaves a note for the winter, and a plan has every noted winter.
  prove every at, coat in family.coats {
    coat.id != rows[0].coat or noted.coats[at].note_for(winter) is not none
  }

  prove after.has_winter(winter)
  proof guessed_notes_keep_the_picks(before, after, winter)
  after.children == before.children
    and after.winters[after.position_of(winter)].picks
      == before.winters[before.position_of(winter)].picks
}

// Each row is for a coat that has no note for the winter, and says what the page guesses of it.
spec fn are_guesses(plan: Plan, winter: Year, rows: [Noting]) -> Bool {
  plan.has_winter(winter) and every row in rows {
    every at, coat in plan.coats {
      coat.id != row.coat
        or coat.note_for(winter) is none
          and row.whereabouts == guess_for(plan, at, plan.position_of(winter))
    }
  }
}
