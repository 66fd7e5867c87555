// All that a person has entered, and the changes that they can make to it.
import json { Json }
import ./child { Child, Day, Mark, Profile, Refusal, have_distinct_ids }
import ./coat { Coat }
import ./length { Height, Unit }
import ./note { Note, SettledNote, Whereabouts }
import ./season { Year }

part proofs/family

pub type Family {
  pub readonly children: List<Child>,
  pub readonly coats: List<Coat>,
  pub readonly unit: Unit = :centimeters,
}
  // allow(slow-guard): A family has dozens of children and coats at most.
  claim every i, a in @children {
    every j, b in @children { i == j or a.id != b.id }
  }
  // allow(slow-guard): The same goes for its coats.
  claim every i, a in @coats {
    every j, b in @coats { i == j or a.id != b.id }
  }
  // allow(slow-guard): And for their owners, each of whom is a cousin.
  claim every coat in @coats {
    coat.first_owner is none or @children.any(child => child.id == coat.first_owner)
  }
  // allow(slow-guard): So is everyone whom a note names.
  claim every coat in @coats {
    every note in coat.notes {
      note.cousin() is none or @children.any(child => child.id == note.cousin())
    }
  }
  // Only `apply` can add a child or change one, whatever methods are added later.
  claim every method except [apply] {
    every child in @children { (old self).children.has(child) }
  }

pub Family is Json

// A family as it's saved, which somebody may have edited by hand.
data Written { children: List<Child>, coats: List<Coat>, unit: Unit = :centimeters }

pub Written is Json

pub Family is StandIn {
  fn stand_in(self) -> Written { Written { children: @children, coats: @coats, unit: @unit } }

  fn from_stand_in(take written: Written) -> Family? { read_family(written) }
}

// A coat whose owner isn't in the family is for whoever it fits, and a note that names nobody in it
// is for the attic. Nothing else is changed.
fn read_family(written: Written) -> Family? {
  claim (result is not none)
    == (are_distinct(written.children.map(it => it.id))
      and are_distinct(written.coats.map(it => it.id)))
  claim if result is some(family) {
    family.children == written.children
      and family.unit == written.unit
      and family.coats.size == written.coats.size
      and every at, coat in written.coats { family.has_adopted(coat, family.coats[at]) }
  }

  ids = written.children.map(it => it.id)
  if not (are_distinct(ids) and are_distinct(written.coats.map(it => it.id))) { return none }
  coats = written.coats.map(coat => coat.among(ids))
  Family { children: written.children, coats, unit: written.unit }
}

fn are_distinct(ids: [Int]) -> Bool {
  every later in 0..ids.size {
    every earlier in 0..later { ids[earlier] != ids[later] }
  }
}

// One cousin's height, among several that were taken on one day.
pub data Measuring { child: Int, height: Height }

// Only `Family.set_notes` makes notes, so any that come with an added or edited coat are passed
// over.
pub type Change =
  | add_child(Profile)
  | edit_child(id: Int, profile: Profile)
  | remove_child(id: Int)
  | add_mark(id: Int, mark: Mark)
  | add_marks(date: Day, rows: List<Measuring>)
  | remove_mark(id: Int, mark: Mark)
  | add_coat(Coat)
  | edit_coat(Coat)
  | remove_coat(id: Int)
  | set_unit(Unit)

// The child or the coat was removed meanwhile, as it may be in another tab.
pub data Removed {}

// A coat would have a note for this winter, which is before its first.
pub data NotedTooEarly { winter: Year }

// This cousin's height can't be taken, so none of those that came with it are.
pub data Unmeasured { child: Int, obstacle: Obstacle }

pub type Obstacle = removed | edited | refused(Refusal)

pub fn Family.new() -> Family { Family { children: [], coats: [] } }

pub fn Family.child(self, id: Int) -> Child? { @children.first_where(child => child.id == id) }

pub fn Family.eldest_first(self) -> List<Child> { @children.sorted_by(child => child.birth_day()) }

pub spec fn Family.is_elder(self, a: Child, b: Child) -> Bool {
  if a.birth_day() != b.birth_day() { return a.birth_day() < b.birth_day() }
  any later in 0..@children.size {
    any earlier in 0..later { @children[earlier] == a and @children[later] == b }
  }
}

pub spec fn Family.has_mark(self, id: Int, mark: Mark) -> Bool {
  any child in @children { child.id == id and child.marks.has(mark) }
}

spec fn Family.has_room_for(self, id: Int, mark: Mark) -> Bool {
  any child in @children {
    child.id == id
      and child.profile.born <= mark.date
      and child.marks.all(it => it.date != mark.date)
  }
}

// Each row is for a different child, who was born by that day and has no mark on it.
pub spec fn can_measure(children: [Child], date: Day, rows: [Measuring]) -> Bool {
  every at, row in rows {
    rows[..at].all(earlier => earlier.child != row.child) and any child in children {
      child.id == row.child
        and child.profile.born <= date
        and child.marks.all(it => it.date != date)
    }
  }
}

// They're the same children, and each has the marks that they had and the one in their row.
spec fn have_gained(before: [Child], after: [Child], date: Day, rows: [Measuring]) -> Bool {
  after.size == before.size and every at, child in before {
    (after[at] == child or rows.any(row => row.child == child.id))
      and after[at].id == child.id
      and after[at].profile == child.profile
      and every mark: Mark {
        after[at].marks.has(mark) == (child.marks.has(mark) or is_among(rows, date, child.id, mark))
      }
  }
}

spec fn is_among(rows: [Measuring], date: Day, id: Int, mark: Mark) -> Bool {
  mark.date == date and rows.any(row => row.child == id and row.height == mark.height)
}

spec fn Family.is_measured_from(self, before: Family, date: Day, rows: [Measuring]) -> Bool {
  @coats == before.coats
    and @unit == before.unit
    and have_gained(before.children, @children, date, rows)
}

spec fn is_entered(change: Change, id: Int, mark: Mark) -> Bool {
  if change is :add_marks(date, rows) { return is_among(rows, date, id, mark) }
  change == :add_mark(id, mark)
}

pub spec fn Family.has_profile(self, id: Int, profile: Profile) -> Bool {
  any child in @children { child.id == id and child.profile == profile }
}

spec fn Family.has_child(self, id: Int) -> Bool {
  any child in @children { child.id == id }
}

spec fn Family.has_coat(self, id: Int) -> Bool {
  any coat in @coats { coat.id == id }
}

spec fn Family.has_owner_of(self, coat: Coat) -> Bool {
  if coat.first_owner is some(owner) { @has_child(owner) } else { true }
}

spec fn Family.has_cousin_of(self, whereabouts: Whereabouts?) -> Bool {
  if whereabouts is some(:with_cousin(id)) { @has_child(id) } else { true }
}

// `kept` is `coat`, but for an owner or a note that names somebody who isn't in this family.
spec fn Family.has_adopted(self, coat: Coat, kept: Coat) -> Bool {
  owner = if @has_owner_of(coat) { coat.first_owner } else { none }
  kept.details() == Coat { ..coat.details(), first_owner: owner }
    and kept.notes.size == coat.notes.size
    and every at, note in coat.notes {
      kept.notes[at]
        == if @has_cousin_of(note.whereabouts) {
          note
        } else {
          Note { ..note, whereabouts: :attic }
        }
    }
}

spec fn Family.can_note(self, winter: Year, row: SettledNote) -> Bool {
  @has_cousin_of(row.whereabouts) and any coat in @coats {
    coat.id == row.coat and (row.whereabouts is none or coat.first_winter <= winter)
  }
}

pub spec fn Family.has_details(self, coat: Coat) -> Bool {
  any known in @coats { known.details() == coat.details() }
}

// What a coat's note for a winter should be once a change has been taken.
spec fn note_after(change: Change, coat: Coat, winter: Year) -> Note? {
  note = try coat.note_for(winter)
  if change is :remove_child(removed) and note.whereabouts is :with_cousin(id) and id == removed {
    return Note { ..note, whereabouts: :attic }
  }

  note
}

pub fn Family.apply(edit self, change: Change) {
  claim if fails { self == old self }

  // A measured height stays just as it is, unless that very mark or its child is removed.
  claim every child in old @children {
    every mark in child.marks {
      @has_mark(child.id, mark)
        or change == :remove_mark(child.id, mark)
        or change == :remove_child(child.id)
    }
  }

  // No mark appears unless it was entered.
  claim every child in @children {
    every mark in child.marks {
      (old self).has_mark(child.id, mark) or is_entered(change, child.id, mark)
    }
  }

  // A mark is taken just as it's entered, unless its day is before the birth or already marked.
  claim if change is :add_mark(id, mark) {
    succeeds == (old self).has_room_for(id, mark) and (fails or @has_mark(id, mark))
  }

  claim if change is :add_mark(id, mark) and succeeds {
    @is_measured_from(old self, mark.date, [Measuring { child: id, height: mark.height }])
  }

  // Several are all taken, unless one would be refused by itself or two are for one child.
  claim if change is :add_marks(date, rows) {
    succeeds == can_measure(old @children, date, rows)
      and (fails or @is_measured_from(old self, date, rows))
  }

  claim if change is :remove_mark(id, mark) { not @has_mark(id, mark) }

  // The birthdays and the ranges that a plan goes by are the ones that were entered.
  claim every child in old @children {
    if change is :edit_child(id, profile) and id == child.id and succeeds {
      @has_profile(id, profile)
    } else {
      @has_profile(child.id, child.profile) or change == :remove_child(child.id)
    }
  }

  claim if change is :add_child(profile) { succeeds and @children.last()?.profile == profile }
  claim every coat in old @coats {
    if change is :edit_coat(edited) and edited.id == coat.id and succeeds {
      @has_details(edited)
    } else if change is :remove_child(id) and coat.first_owner == id and succeeds {
      @has_details(Coat { ..coat, first_owner: none })
    } else {
      @has_details(coat) or change == :remove_coat(coat.id)
    }
  }

  // No change alters, adds or removes a note, except by removing a coat or a cousin.
  claim every before in old @coats {
    every after in @coats {
      if succeeds and after.id == before.id {
        every winter: Year { after.note_for(winter) == note_after(change, before, winter) }
      }
    }
  }

  claim if change is :add_coat(coat) and succeeds {
    @coats.last() is some(added) and added == Coat { ..coat, id: added.id, notes: [] }
  }

  // Nobody becomes a coat's owner without being named as that.
  claim every coat in @coats {
    coat.first_owner is none
      or (old self).has_details(coat)
      or change is :edit_coat(edited) and coat.details() == edited.details()
      or change is :add_coat(added) and coat == Coat { ..added.details(), id: coat.id }
  }

  // Any other edit is taken too, unless what it names was removed, a birthday would follow a mark,
  // or a coat's first winter would follow one of its notes.
  claim match change {
    :edit_child(id, profile) => succeeds == any child in old @children {
      child.id == id and child.marks.all(mark => profile.born <= mark.date)
    }
    :add_coat(coat) => succeeds == (old self).has_owner_of(coat)
    :edit_coat(coat) => succeeds
      == ((old self).has_owner_of(coat) and any known in old @coats {
        known.id == coat.id and known.notes.all(note => coat.first_winter <= note.winter)
      })
    :remove_child(id) => succeeds == (old self).has_child(id) and not @has_child(id)
    :remove_coat(id) => succeeds == (old self).has_coat(id) and not @has_coat(id)
    :set_unit(unit) => succeeds and @unit == unit
    :add_child(_) | :add_mark(_, _) | :add_marks(_, _) | :remove_mark(_, _) => true
  }

  // No cousin or coat appears unless it was entered.
  claim @children.size <= (old @children).size + Int(change is :add_child(_))
  claim @coats.size <= (old @coats).size + Int(change is :add_coat(_))

  if change is :add_coat(coat) | :edit_coat(coat) and coat.first_owner is some(owner) {
    if @child(owner) is none { fail Removed {} }
  }

  match change {
    :add_child(profile) => @children.push(Child(unused_id(@children.map(it => it.id)), profile))
    :edit_child(id, profile) => @children[@child_position(id)].set_profile(profile)
    :remove_child(id) => @remove_child(id)
    :add_mark(id, mark) => @children[@child_position(id)].add_mark(mark)
    :add_marks(date, rows) => @children = measured(@children, date, rows)
    :remove_mark(id, mark) => @children[@child_position(id)].remove_mark(mark)
    :add_coat(coat) =>
      @coats.push(Coat { ..coat.details(), id: unused_id(@coats.map(it => it.id)) })
    :edit_coat(coat) => @edit_coat(coat)
    :remove_coat(id) => _ = @coats.remove(@coat_position(id))
    :set_unit(unit) => @unit = unit
  }
}

// The marks go on a copy, so a row that's refused leaves none of them behind.
fn measured(before: [Child], date: Day, rows: [Measuring]) -> List<Child> {
  proved require have_distinct_ids(before)
  claim succeeds == can_measure(before, date, rows)
  claim if succeeds { have_gained(before, result, date, rows) }

  var children: List<Child> = before
  for done, row in rows {
    invariant can_measure(before, date, rows[..done])
    invariant have_gained(before, children, date, rows[..done])

    at = children.find_where(child => child.id == row.child)
      else fail Unmeasured { child: row.child, obstacle: :removed }

    // An earlier row for this child would have left a mark on that day.
    prove every earlier in rows[..done] {
      earlier.child != row.child or children[at].marks.has(Mark { date, height: earlier.height })
    }

    children[at].add_mark(Mark { date, height: row.height }) catch refusal {
      fail Unmeasured { child: row.child, obstacle: :refused(refusal) }
    }
  }

  children
}

fn Family.remove_child(edit self, id: Int) {
  _ = @children.remove(@child_position(id))
  ids = @children.map(it => it.id)
  @coats = @coats.map(coat => coat.among(ids))
}

fn Family.edit_coat(edit self, edited: Coat) {
  proved require @has_owner_of(edited)

  at = @coat_position(edited.id)
  notes = copy @coats[at].notes
  if notes.first_where(note => note.winter < edited.first_winter) is some(passed) {
    fail NotedTooEarly { winter: passed.winter }
  }

  @coats[at] = Coat { ..edited, notes }
}

// Every row is checked before any is taken. Of two rows for one coat, the first counts.
pub fn Family.set_notes(edit self, winter: Year, rows: [SettledNote]) {
  claim succeeds == rows.all(row => (old self).can_note(winter, row))
  claim if fails { self == old self }

  // Noting some coats does nothing to the others, or to anyone.
  claim @children == old @children and @unit == old @unit
  claim every coat in old @coats { @coats.has(coat) or rows.any(row => row.coat == coat.id) }
  claim @coats.size == (old @coats).size and every at, coat in old @coats {
    @coats[at].details() == coat.details()
      and (fails or every year: Year {
        @coats[at].note_for(year)
          == if year == winter and rows.first_where(row => row.coat == coat.id) is some(row) {
            row.note(winter)
          } else {
            coat.note_for(year)
          }
      })
  }

  for row in rows {
    first_winter = @coats[@coat_position(row.coat)].first_winter
    if row.whereabouts is some(:with_cousin(id)) and @child(id) is none { fail Removed {} }
    if row.whereabouts is not none and winter < first_winter { fail NotedTooEarly { winter } }
  }

  @coats = @coats.map(coat => {
    row = rows.first_where(row => row.coat == coat.id) else return coat
    coat.noted(winter, row.whereabouts, is_old: row.is_old)
  })
}

fn Family.child_position(self, id: Int) -> Size {
  @children.find_where(child => child.id == id) else fail Removed {}
}

fn Family.coat_position(self, id: Int) -> Size {
  @coats.find_where(coat => coat.id == id) else fail Removed {}
}

fn unused_id(ids: [Int]) -> Int {
  claim every id in ids { id < result }

  (ids.max() else 0) + 1
}
