// A person decides on a change by the family that they saw as its form opened. Another tab or an
// Undo may have changed that since, and even given an id to someone else.
import ./coat { Coat }
import ./family { Change, Family, Measuring, Unmeasured, can_measure }
import ./note { Noting }

// The child or the coat is no longer as the person saw it.
pub data Changed {}

pub fn apply_as_seen(edit family: Family, seen: Family, change: Change) {
  claim if fails { family == old family }

  // Nothing happens to a child whose name or birthday isn't the one that was seen.
  claim every child in (old family).children {
    seen.has_profile(child.id, child.profile) or family.children.has(child)
  }

  // A mark that wasn't seen doesn't go with its child.
  claim every child in (old family).children {
    every mark in child.marks {
      seen.has_mark(child.id, mark)
        or family.has_mark(child.id, mark)
        or change == :remove_mark(child.id, mark)
    }
  }

  // A coat whose details aren't as they were seen can only lose its owner, by their being removed.
  claim every coat in (old family).coats {
    seen.has_details(coat)
      or family.has_details(coat)
      or change is :remove_child(_) and family.has_details(Coat { ..coat, first_owner: none })
  }

  // A coat that has changed in any way isn't removed, and keeps its notes unless a cousin goes.
  claim every coat in (old family).coats {
    seen.coats.has(coat) or any kept in family.coats {
      kept.id == coat.id and (kept.notes == coat.notes or change is :remove_child(_))
    }
  }

  // Several heights are refused if one of their children isn't as was seen, and otherwise only if
  // `apply` would refuse them.
  claim if change is :add_marks(date, rows) {
    succeeds
      == (can_measure((old family).children, date, rows) and every child in (old family).children {
        seen.has_profile(child.id, child.profile) or rows.all(row => row.child != child.id)
      })
  }

  check_change(family, seen, change)
  family.apply(change)
}

// A cousin or a coat that has simply been removed is left for the family itself to refuse.
fn check_change(family: Family, seen: Family, change: Change) {
  claim if family == seen { succeeds }

  match change {
    :add_child(_) | :set_unit(_) => return
    :edit_child(id, _) | :add_mark(id, _) | :remove_mark(id, _) => check_profile(family, seen, id)
    :add_marks(_, rows) => check_measurings(family, seen, rows)
    :remove_child(id) => check_child(family, seen, id)
    :add_coat(coat) => check_profile(family, seen, coat.first_owner)
    :edit_coat(coat) => {
      check_details(family, seen, coat.id)
      check_profile(family, seen, coat.first_owner)
    }
    :remove_coat(id) => check_coat(family, seen, id)
  }
}

// A refusal of several heights says whose it is.
fn check_measurings(family: Family, seen: Family, rows: [Measuring]) {
  claim succeeds == every child in family.children {
    seen.has_profile(child.id, child.profile) or rows.all(row => row.child != child.id)
  }

  for row in rows {
    check_profile(family, seen, row.child) catch Changed(_) {
      fail Unmeasured { child: row.child, obstacle: :edited }
    }
  }
}

// Each row's coat has to be just as it was seen, and so do the details of the cousin whom it names.
pub fn check_notings(family: Family, seen: Family, rows: [Noting]) {
  claim succeeds == every row in rows {
    (every coat in family.coats { coat.id != row.coat or seen.coats.has(coat) })
      and every child in family.children {
        if row.whereabouts is some(:with_cousin(id)) and id == child.id {
          seen.has_profile(id, child.profile)
        }
      }
  }

  for row in rows {
    check_coat(family, seen, row.coat)
    if row.whereabouts is some(:with_cousin(id)) { check_profile(family, seen, id) }
  }
}

fn check_profile(family: Family, seen: Family, id: Int?) {
  if family.children.any(it => it.id == id and seen.child(it.id)?.profile != it.profile) {
    fail Changed {}
  }
}

fn check_child(family: Family, seen: Family, id: Int) {
  if family.children.any(it => it.id == id and not seen.children.has(it)) { fail Changed {} }
}

fn check_details(family: Family, seen: Family, id: Int) {
  if family.coats.any(
    it => it.id == id and not seen.coats.any(was => was.details() == it.details())
  ) {
    fail Changed {}
  }
}

fn check_coat(family: Family, seen: Family, id: Int) {
  if family.coats.any(it => it.id == id and not seen.coats.has(it)) { fail Changed {} }
}
