// Every edit but the making of notes.
part of family

// Only `Family.set_notes` makes notes, so any that come with an added or edited coat are passed
// over.
pub type Change =
  | add_child(Profile)
  | edit_child(id: Int, profile: Profile)
  | remove_child(id: Int)
  | add_mark(id: Int, mark: Mark)
  | add_marks(date: Day, rows: List<Measuring>)
  | remove_mark(id: Int, mark: Mark)
  | add_coat(Coat)
  | edit_coat(Coat)
  | remove_coat(id: Int)
  | set_unit(Unit)

// The child or the coat was removed meanwhile, as it may be in another tab.
pub data Removed {}

pub fn Family.apply(edit self, change: Change) {
  claim if fails { self == old self }

  // A measured height stays just as it is, unless that very mark or its child is removed.
  claim every child in old @children {
    every mark in child.marks {
      @has_mark(child.id, mark)
        or change == :remove_mark(child.id, mark)
        or change == :remove_child(child.id)
    }
  }

  // No mark appears unless it was entered.
  claim every child in @children {
    every mark in child.marks {
      (old self).has_mark(child.id, mark) or is_entered(change, child.id, mark)
    }
  }

  // A mark is taken just as it's entered, unless its day is before the birth or already marked.
  claim if change is :add_mark(id, mark) {
    succeeds == (old self).has_room_for(id, mark) and (fails or @has_mark(id, mark))
  }

  claim if change is :add_mark(id, mark) and succeeds {
    @is_measured_from(old self, mark.date, [Measuring { child: id, height: mark.height }])
  }

  // Several are all taken, unless one would be refused by itself or two are for one child.
  claim if change is :add_marks(date, rows) {
    succeeds == can_measure(old @children, date, rows)
      and (fails or @is_measured_from(old self, date, rows))
  }

  claim if change is :remove_mark(id, mark) { not @has_mark(id, mark) }

  // The birthdays and the ranges that a plan goes by are the ones that were entered.
  claim every child in old @children {
    if change is :edit_child(id, profile) and id == child.id and succeeds {
      @has_profile(id, profile)
    } else {
      @has_profile(child.id, child.profile) or change == :remove_child(child.id)
    }
  }

  claim if change is :add_child(profile) { succeeds and @children.last()?.profile == profile }
  claim every coat in old @coats {
    if change is :edit_coat(edited) and edited.id == coat.id and succeeds {
      @has_details(edited)
    } else if change is :remove_child(id) and coat.first_owner == id and succeeds {
      @has_details(Coat { ..coat, first_owner: none })
    } else {
      @has_details(coat) or change == :remove_coat(coat.id)
    }
  }

  // No change alters, adds or removes a note, except by removing a coat or a cousin.
  claim every before in old @coats {
    every after in @coats {
      if succeeds and after.id == before.id {
        every winter: Year { after.note_for(winter) == note_after(change, before, winter) }
      }
    }
  }

  claim if change is :add_coat(coat) and succeeds {
    @coats.last() is some(added) and added == Coat { ..coat, id: added.id, notes: [] }
  }

  // Nobody becomes a coat's owner without being named as that.
  claim every coat in @coats {
    coat.first_owner is none
      or (old self).has_details(coat)
      or change is :edit_coat(edited) and coat.details() == edited.details()
      or change is :add_coat(added) and coat == Coat { ..added.details(), id: coat.id }
  }

  // Any other edit is taken too, unless what it names was removed, a birthday would follow a mark,
  // or a coat's first winter would follow one of its notes.
  claim match change {
    :edit_child(id, profile) => succeeds == any child in old @children {
      child.id == id and child.marks.all(mark => profile.born <= mark.date)
    }
    :add_coat(coat) => succeeds == (old self).has_owner_of(coat)
    :edit_coat(coat) => succeeds
      == ((old self).has_owner_of(coat) and any known in old @coats {
        known.id == coat.id and known.notes.all(note => coat.first_winter <= note.winter)
      })
    :remove_child(id) => succeeds == (old self).has_child(id) and not @has_child(id)
    :remove_coat(id) => succeeds == (old self).has_coat(id) and not @has_coat(id)
    :set_unit(unit) => succeeds and @unit == unit
    :add_child(_) | :add_mark(_, _) | :add_marks(_, _) | :remove_mark(_, _) => true
  }

  // No cousin or coat appears unless it was entered.
  claim @children.size <= (old @children).size + Int(change is :add_child(_))
  claim @coats.size <= (old @coats).size + Int(change is :add_coat(_))

  if change is :add_coat(coat) | :edit_coat(coat) and coat.first_owner is some(owner) {
    if @child(owner) is none { fail Removed {} }
  }

  match change {
    :add_child(profile) => @children.push(Child(unused_id(@children.map(it => it.id)), profile))
    :edit_child(id, profile) => @children[@child_position(id)].set_profile(profile)
    :remove_child(id) => @remove_child(id)
    :add_mark(id, mark) => @children[@child_position(id)].add_mark(mark)
    :add_marks(date, rows) => @children = measured(@children, date, rows)
    :remove_mark(id, mark) => @children[@child_position(id)].remove_mark(mark)
    :add_coat(coat) =>
      @coats.push(Coat { ..coat.details(), id: unused_id(@coats.map(it => it.id)) })
    :edit_coat(coat) => @edit_coat(coat)
    :remove_coat(id) => _ = @coats.remove(@coat_position(id))
    :set_unit(unit) => @unit = unit
  }
}

fn Family.remove_child(edit self, id: Int) {
  _ = @children.remove(@child_position(id))
  ids = @children.map(it => it.id)
  @coats = @coats.map(coat => coat.among(ids))
}

fn Family.edit_coat(edit self, edited: Coat) {
  proved require @has_owner_of(edited)

  at = @coat_position(edited.id)
  notes = copy @coats[at].notes
  if notes.first_where(note => note.winter < edited.first_winter) is some(passed) {
    fail NotedTooEarly { winter: passed.winter }
  }

  @coats[at] = Coat { ..edited, notes }
}

fn Family.child_position(self, id: Int) -> Size {
  @children.find_where(child => child.id == id) else fail Removed {}
}

fn Family.coat_position(self, id: Int) -> Size {
  @coats.find_where(coat => coat.id == id) else fail Removed {}
}

fn unused_id(ids: [Int]) -> Int {
  claim every id in ids { id < result }

  (ids.max() else 0) + 1
}

spec fn Family.has_room_for(self, id: Int, mark: Mark) -> Bool {
  any child in @children {
    child.id == id
      and child.profile.born <= mark.date
      and child.marks.all(it => it.date != mark.date)
  }
}

spec fn is_entered(change: Change, id: Int, mark: Mark) -> Bool {
  if change is :add_marks(date, rows) { return is_among(rows, date, id, mark) }
  change == :add_mark(id, mark)
}

// What a coat's note for a winter should be once a change has been taken.
spec fn note_after(change: Change, coat: Coat, winter: Year) -> Note? {
  note = try coat.note_for(winter)
  if change is :remove_child(removed) and note.whereabouts is :with_cousin(id) and id == removed {
    return Note { ..note, whereabouts: :attic }
  }

  note
}
