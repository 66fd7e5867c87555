// Every edit but the making of notes.
part of family

// Only `Family.set_notes` makes notes, so any that come with an added or edited coat are passed
// over.
pub type Change =
  | add_child(Profile)
  | edit_child(id: Int, profile: Profile)
  | remove_child(id: Int)
  | add_mark(id: Int, mark: Mark)
  | add_marks(date: Day, rows: List<Measuring>)
  | remove_mark(id: Int, mark: Mark)
  | add_coat(Coat)
  | edit_coat(Coat)
  | remove_coat(id: Int)
  | set_unit(Unit)

// The child or the coat was removed meanwhile, as it may be in another tab.
pub data Removed {}

// The rules that it claims are spelled out in change_rules.stet.
pub fn Family.apply(edit self, change: Change) {
  claim succeeds == can_take(old self, change)
  claim if fails { self == old self } else { is_made(change, old self, self) }

  // It does nothing else to the cousins.
  claim fails or keeps_profiles(change, old self, self)
  claim fails or keeps_marks(change, old self, self)
  claim fails or invents_no_mark(change, old self, self)
  claim fails
    or @children.size - (old @children).size
      == Int(change is :add_child(_)) - Int(change is :remove_child(_))

  // Nor to the coats.
  claim fails or keeps_coats(change, old self, self)
  claim fails or keeps_notes(change, old self, self)
  claim fails or invents_no_owner(change, old self, self)
  claim fails
    or @coats.size - (old @coats).size
      == Int(change is :add_coat(_)) - Int(change is :remove_coat(_))

  // Nor to the unit.
  claim @unit == old @unit or change is :set_unit(_)

  if change is :add_coat(coat) | :edit_coat(coat) and coat.first_owner is some(owner) {
    if @child(owner) is none { fail Removed {} }
  }

  match change {
    :add_child(profile) => @children.push(Child(unused_id(@children.map(it => it.id)), profile))
    :edit_child(id, profile) => @children[@child_position(id)].set_profile(profile)
    :remove_child(id) => @remove_child(id)
    :add_mark(id, mark) => @children[@child_position(id)].add_mark(mark)
    :add_marks(date, rows) => @children = measured(@children, date, rows)
    :remove_mark(id, mark) => @children[@child_position(id)].remove_mark(mark)
    :add_coat(coat) =>
      @coats.push(Coat { ..coat.details(), id: unused_id(@coats.map(it => it.id)) })
    :edit_coat(coat) => @edit_coat(coat)
    :remove_coat(id) => _ = @coats.remove(@coat_position(id))
    :set_unit(unit) => @unit = unit
  }
}

fn Family.remove_child(edit self, id: Int) {
  _ = @children.remove(@child_position(id))
  ids = @children.map(it => it.id)
  @coats = @coats.map(coat => coat.among(ids))
}

fn Family.edit_coat(edit self, edited: Coat) {
  proved require @has_owner_of(edited)

  at = @coat_position(edited.id)
  notes = copy @coats[at].notes
  if notes.first_where(note => note.winter < edited.first_winter) is some(passed) {
    fail NotedTooEarly { winter: passed.winter }
  }

  @coats[at] = Coat { ..edited, notes }
}

fn Family.child_position(self, id: Int) -> Size {
  @children.find_where(child => child.id == id) else fail Removed {}
}

fn Family.coat_position(self, id: Int) -> Size {
  @coats.find_where(coat => coat.id == id) else fail Removed {}
}

fn unused_id(ids: [Int]) -> Int {
  claim every id in ids { id < result }

  (ids.max() else 0) + 1
}
