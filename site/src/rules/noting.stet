// Making notes: the page's guess at where a coat is, and how what a person asks for is settled.
import ./auction { Pick }
import ./child { have_distinct_ids }
import ./coat { Coat }
import ./family { Family }
import ./matching { Bond }
import ./note { Note, Noting, SettledNote, Whereabouts }
import ./plan { Plan }
import ./season { Year, earliest_winter, latest_winter }
import ./seen { check_notings }
import ./standing { Standing }
import ./winter { Winter, bond_in, can_wear, is_idle, is_unworn, same_bonds_same_picks }

part proofs/notes
part proofs/alike_plans
part proofs/guesses

// Returns how a coat would stand as the winter `at` begins, if it had no note for that winter.
fn unnoted_standing(plan: Plan, coat: Size, at: Size) -> Standing {
  require coat < plan.coats.size and at < plan.winters.size

  plan.standing(coat, at, plan.winters[at].year - 1)
}

pub fn guess_for(plan: Plan, coat: Size, at: Size) -> Whereabouts {
  require coat < plan.coats.size and at < plan.winters.size

  standing = unnoted_standing(plan, coat, at)
  if standing.owner is some(owner) { return :with_cousin(owner.id) }
  standing.note?.whereabouts else :attic
}

// `seen` is the family by which the person decided on the rows.
pub fn note_as_seen(edit family: Family, seen: Family, winter: Year, rows: [Noting]) {
  claim if fails { family == old family }
  claim family.children == (old family).children
  claim fails or rows.all(row => (old family).coats.any(coat => coat.id == row.coat))

  // A coat that has changed in any way isn't noted.
  claim every coat in (old family).coats { seen.coats.has(coat) or family.coats.has(coat) }

  // No coat is noted with a cousin who isn't the one that was seen.
  claim if succeeds {
    every row in rows {
      every child in family.children {
        if row.whereabouts is some(:with_cousin(id)) and id == child.id {
          seen.has_profile(id, child.profile)
        }
      }
    }
  }

  // The rows are settled by the family as it is, since another tab may have changed a guess.
  claim if succeeds {
    any plan: Plan {
      is_plan_for(plan, old family, winter) and are_noted(plan, winter, rows, family.coats)
    }
  }

  check_notings(family, seen, rows)
  plan = Plan(family, winter)
  family.set_notes(winter, rows.map(row => settled(row, plan, winter)))
}

fn settled(row: Noting, plan: Plan, winter: Year) -> SettledNote {
  is_old = leaves_old(row, plan, plan.position_of(winter))
  SettledNote { coat: row.coat, whereabouts: row.whereabouts, is_old }
}

// A note that agrees with the guess leaves a cousin's coat as new, or as old, as it was.
fn leaves_old(row: Noting, plan: Plan, at: Size) -> Bool {
  some(:with_cousin(noted)) = row.whereabouts else return false
  coat = plan.coats.find_where(coat => coat.id == row.coat) else return false
  owner = unnoted_standing(plan, coat, at).owner else return false
  owner.id == noted and owner.is_old
}

spec fn is_plan_for(plan: Plan, family: Family, winter: Year) -> Bool {
  plan.children == family.eldest_first() and plan.coats == family.coats and plan.has_winter(winter)
}

// `noted` has the plan's coats, with the rows' notes and no other change.
spec fn are_noted(plan: Plan, winter: Year, rows: [Noting], noted: [Coat]) -> Bool {
  noted.size == plan.coats.size and every at, coat in plan.coats {
    noted[at].details() == coat.details() and every year: Year {
      noted[at].note_for(year)
        == if year == winter and rows.first_where(row => row.coat == coat.id) is some(row) {
          note_from(row, plan, winter)
        } else {
          coat.note_for(year)
        }
    }
  }
}

spec fn note_from(row: Noting, plan: Plan, winter: Year) -> Note? {
  is_old = leaves_old(row, plan, plan.position_of(winter))
  Note { winter, whereabouts: try row.whereabouts, is_old }
}
