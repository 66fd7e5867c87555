// Why saving the page's own guesses for a winter changes nobody's coat in it. None of this is run.
part of seen

// Each row is for a coat that has no note for the winter, and says what the page guesses of it.
spec fn are_guesses(plan: Plan, winter: Year, rows: [Noting]) -> Bool {
  plan.first_year() <= winter <= plan.last_year() and every row in rows {
    every at, coat in plan.coats {
      coat.id != row.coat
        or coat.note_for(winter) is none
          and row.whereabouts == story.guess_for(plan, at, plan.position_of(winter))
    }
  }
}

pub fn guesses_change_no_coat(
  family: Family,
  seen: Family,
  this_winter: Year,
  winter: Year,
  rows: List<Noting>,
) -> Bool {
  proved require are_guesses(Plan(family, this_winter), winter, rows)
  claim fails or result

  var noted = copy family
  apply_as_seen(edit noted, seen, :set_notes(winter, rows))
  (before, after) = (Plan(family, this_winter), Plan(noted, this_winter))
  after.children == before.children
    and after.winters[after.position_of(winter)].picks
      == before.winters[before.position_of(winter)].picks
}
