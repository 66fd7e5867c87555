// What `Family.apply` is proved to do. None of this is run.
part of family

// A change is taken unless what it names was removed, a mark's day is before the birth or already
// has one, a birthday would follow a mark, or a coat's first winter would follow one of its notes.
spec fn can_take(family: Family, change: Change) -> Bool {
  match change {
    :add_child(_) | :set_unit(_) => true
    :edit_child(id, profile) => any child in family.children {
      child.id == id and child.marks.all(mark => profile.born <= mark.date)
    }
    :remove_child(id) | :remove_mark(id, _) => family.has_child(id)
    :add_mark(id, mark) => any child in family.children {
      child.id == id
        and child.profile.born <= mark.date
        and child.marks.all(it => it.date != mark.date)
    }
    :add_marks(date, rows) => can_measure(family.children, date, rows)
    :add_coat(coat) => family.has_owner_of(coat)
    :edit_coat(coat) => family.has_owner_of(coat) and any known in family.coats {
      known.id == coat.id and known.notes.all(note => coat.first_winter <= note.winter)
    }
    :remove_coat(id) => family.has_coat(id)
  }
}

// It's taken just as it was entered.
spec fn is_made(change: Change, before: Family, after: Family) -> Bool {
  match change {
    :add_child(profile) => after.children.last()?.profile == profile
    :edit_child(id, profile) => after.has_profile(id, profile)
    :remove_child(id) => not after.has_child(id)
    :add_mark(id, mark) => after.has_mark(id, mark)
      and after.is_measured_from(before, mark.date, [Measuring { child: id, height: mark.height }])
    :add_marks(date, rows) => after.is_measured_from(before, date, rows)
    :remove_mark(id, mark) => not after.has_mark(id, mark)
    :add_coat(coat) => after.coats.last() is some(added)
      and added == Coat { ..coat, id: added.id, notes: [] }
    :edit_coat(coat) => after.has_details(coat)
    :remove_coat(id) => not after.has_coat(id)
    :set_unit(unit) => after.unit == unit
  }
}

// A child's name and birthday stay as they are, unless that child is edited or removed.
spec fn keeps_profiles(change: Change, before: Family, after: Family) -> Bool {
  every child in before.children {
    after.has_profile(child.id, child.profile)
      or change is :edit_child(id, _) | :remove_child(id) and id == child.id
  }
}

// A measured height stays just as it is, unless that very mark or its child is removed.
spec fn keeps_marks(change: Change, before: Family, after: Family) -> Bool {
  every child in before.children {
    every mark in child.marks {
      after.has_mark(child.id, mark)
        or change == :remove_mark(child.id, mark)
        or change == :remove_child(child.id)
    }
  }
}

// No mark appears unless it was entered.
spec fn invents_no_mark(change: Change, before: Family, after: Family) -> Bool {
  every child in after.children {
    every mark in child.marks {
      before.has_mark(child.id, mark)
        or change == :add_mark(child.id, mark)
        or change is :add_marks(date, rows) and is_among(rows, date, child.id, mark)
    }
  }
}

// A coat's details stay as they are unless it's edited or removed, except that it loses a first
// owner who's removed.
spec fn keeps_coats(change: Change, before: Family, after: Family) -> Bool {
  every coat in before.coats {
    if change is :remove_child(id) and coat.first_owner == id {
      after.has_details(Coat { ..coat, first_owner: none })
    } else {
      after.has_details(coat)
        or change == :remove_coat(coat.id)
        or change is :edit_coat(edited) and edited.id == coat.id
    }
  }
}

// A coat that stays has just the notes that it had, except that those which name a cousin who's
// removed put it in the attic.
spec fn keeps_notes(change: Change, before: Family, after: Family) -> Bool {
  every coat in before.coats {
    every kept in after.coats {
      if kept.id == coat.id {
        every winter: Year { kept.note_for(winter) == note_after(change, coat, winter) }
      }
    }
  }
}

spec fn note_after(change: Change, coat: Coat, winter: Year) -> Note? {
  note = try coat.note_for(winter)
  if change is :remove_child(removed) and note.whereabouts is :with_cousin(id) and id == removed {
    return Note { ..note, whereabouts: :attic }
  }

  note
}

// Nobody becomes a coat's first owner without being named as that.
spec fn invents_no_owner(change: Change, before: Family, after: Family) -> Bool {
  every coat in after.coats {
    coat.first_owner is none
      or before.has_details(coat)
      or change is :edit_coat(edited) and coat.details() == edited.details()
      or change is :add_coat(added) and coat == Coat { ..added.details(), id: coat.id }
  }
}
