// A person decides on a change by the family that they saw as its form opened. Another tab or an
// Undo may have changed that since, and even given an id to someone else.
import ./coat { Coat }
import ./family { Change, Family, Noting, Unmeasured, can_measure }
import ./note { Note }
import ./plan { Plan, have_one_past, notes_leave_the_past_alone, same_latest_note }
import ./season { Year, earliest_winter }
import ./story
import ./winter { bond_in, can_wear, is_unworn, same_bonds_same_picks }

part proofs/seen

// The child or the coat is no longer as the person saw it.
pub data Changed {}

pub fn apply_as_seen(edit family: Family, seen: Family, change: Change) {
  claim if fails { family == old family }

  // Nothing happens to a child whose name or birthday isn't the one that was seen.
  claim every child in (old family).children {
    seen.has_profile(child.id, child.profile) or family.children.has(child)
  }

  // A mark that wasn't seen doesn't go with its child.
  claim every child in (old family).children {
    every mark in child.marks {
      seen.has_mark(child.id, mark)
        or family.has_mark(child.id, mark)
        or change == :remove_mark(child.id, mark)
    }
  }

  // A coat whose details aren't as they were seen can only lose its owner, by their being removed.
  claim every coat in (old family).coats {
    seen.has_details(coat)
      or family.has_details(coat)
      or change is :remove_child(_) and family.has_details(Coat { ..coat, first_owner: none })
  }

  // A coat that has changed in any way isn't removed, and keeps its notes unless a cousin goes.
  claim every coat in (old family).coats {
    seen.coats.has(coat) or any kept in family.coats {
      kept.id == coat.id and (kept.notes == coat.notes or change is :remove_child(_))
    }
  }

  // No coat is noted with a cousin who isn't the one that was seen.
  claim if change is :set_notes(_, rows) and succeeds {
    every row in rows {
      every child in family.children {
        if row.whereabouts is some(:with_cousin(id)) and id == child.id {
          seen.has_profile(id, child.profile)
        }
      }
    }
  }

  // Notes are settled by a plan of the family as it is, and not as it was seen.
  claim if change is :set_notes(winter, rows) and succeeds {
    family.children == (old family).children and any plan: Plan {
      is_plan_for(plan, old family, winter) and are_settled(plan, winter, rows, family.coats)
    }
  }

  // Several heights are refused if one of their children isn't as was seen, and otherwise only if
  // `apply` would refuse them.
  claim if change is :add_marks(date, rows) {
    succeeds
      == (can_measure((old family).children, date, rows) and every child in (old family).children {
        seen.has_profile(child.id, child.profile) or rows.all(row => row.child != child.id)
      })
  }

  // Where a change measures several children, its refusal says which one.
  if change is :add_marks(_, rows)
      and rows.first_where(row => has_new_profile(family, seen, row.child)) is some(stale) {
    fail Unmeasured { child: stale.child, obstacle: :edited }
  }

  if meets_the_unseen(family, seen, change) { fail Changed {} }
  if change is :set_notes(winter, rows) {
    family.apply(:set_notes(winter, settled(rows, Plan(family, winter), winter)))
  } else {
    family.apply(change)
  }
}

spec fn is_plan_for(plan: Plan, family: Family, winter: Year) -> Bool {
  plan.children == family.eldest_first()
    and plan.coats == family.coats
    and plan.first_year() <= winter <= plan.last_year()
}

// `noted` has the plan's coats, with the rows' notes and no other change.
spec fn are_settled(plan: Plan, winter: Year, rows: [Noting], noted: [Coat]) -> Bool {
  noted.size == plan.coats.size and every at, coat in plan.coats {
    noted[at].details() == coat.details() and every year: Year {
      noted[at].note_for(year)
        == if year == winter and rows.first_where(row => row.coat == coat.id) is some(row) {
          Noting { ..row, is_old: leaves_old(row, plan, plan.position_of(winter)) }.note(winter)
        } else {
          coat.note_for(year)
        }
    }
  }
}

// Settles which coats the rows leave old. It goes by the family that they're saved in, since a
// height from another tab may have changed a guess.
fn settled(rows: [Noting], plan: Plan, winter: Year) -> List<Noting> {
  rows.map(row => Noting { ..row, is_old: leaves_old(row, plan, plan.position_of(winter)) })
}

// A note that agrees with the guess leaves a cousin's coat as new, or as old, as it was.
fn leaves_old(row: Noting, plan: Plan, at: Size) -> Bool {
  some(:with_cousin(noted)) = row.whereabouts else return false
  coat = plan.coats.find_where(coat => coat.id == row.coat) else return false
  owner = story.unnoted_standing(plan, coat, at).owner else return false
  owner.id == noted and owner.is_old
}

// One that has simply been removed is left for `apply` to refuse.
fn meets_the_unseen(family: Family, seen: Family, change: Change) -> Bool {
  claim if family == seen { not result }

  match change {
    :add_child(_) | :set_unit(_) => false
    :add_marks(_, _) => false  // Its rows have been checked one by one.
    :edit_child(id, _) | :add_mark(id, _) | :remove_mark(id, _) => has_new_profile(family, seen, id)
    :remove_child(id) => family.children.any(it => it.id == id and not seen.children.has(it))
    :add_coat(coat) => has_new_profile(family, seen, coat.first_owner)
    :edit_coat(coat) =>
      has_new_details(family, seen, coat.id) or has_new_profile(family, seen, coat.first_owner)
    :remove_coat(id) => has_new_coat(family, seen, id)
    :set_notes(_, rows) => rows.any(
      row => has_new_coat(family, seen, row.coat)
        or row.whereabouts is some(:with_cousin(id)) and has_new_profile(family, seen, id)
    )
  }
}

fn has_new_profile(family: Family, seen: Family, id: Int?) -> Bool {
  family.children.any(child => child.id == id and seen.child(child.id)?.profile != child.profile)
}

fn has_new_coat(family: Family, seen: Family, id: Int) -> Bool {
  family.coats.any(coat => coat.id == id and not seen.coats.has(coat))
}

fn has_new_details(family: Family, seen: Family, id: Int) -> Bool {
  family.coats.any(
    coat => coat.id == id and not seen.coats.any(it => it.details() == coat.details())
  )
}
