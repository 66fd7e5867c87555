// All that a person has entered, and the changes that they can make to it.
import json { Json }
import ./child { Child, Mark, Profile }
import ./coat { Coat }
import ./length { Unit }

pub type Family {
  pub readonly children: List<Child>,
  pub readonly coats: List<Coat>,
  pub readonly unit: Unit = :centimeters,
}
  // allow(slow-guard): A family has dozens of children and coats at most.
  claim every i, a in @children {
    every j, b in @children { i == j or a.id != b.id }
  }
  // allow(slow-guard): The same goes for its coats.
  claim every i, a in @coats {
    every j, b in @coats { i == j or a.id != b.id }
  }
  // allow(slow-guard): And for their owners, each of whom is a cousin.
  claim every coat in @coats {
    coat.owner is none or @children.any(child => child.id == coat.owner)
  }
  // Only `apply` can add a child or change one, whatever methods are added later.
  claim every method except [apply] {
    every child in @children { (old self).children.has(child) }
  }

pub Family is Json

// A family as it's saved, which somebody may have edited by hand.
data Written { children: List<Child>, coats: List<Coat>, unit: Unit = :centimeters }

pub Written is Json

pub Family is StandIn {
  fn stand_in(self) -> Written { Written { children: @children, coats: @coats, unit: @unit } }

  fn from_stand_in(take written: Written) -> Family? { read_family(written) }
}

// A coat whose owner isn't in the family is for whoever it fits. Nothing else is changed.
fn read_family(written: Written) -> Family? {
  claim (result is not none)
    == (are_distinct(written.children.map(it => it.id))
      and are_distinct(written.coats.map(it => it.id)))
  claim if result is some(family) {
    family.children == written.children
      and family.unit == written.unit
      and family.coats.size == written.coats.size
      and every at, coat in written.coats {
        family.coats[at]
          == if family.has_owner_of(coat) { coat } else { Coat { ..coat, owner: none } }
      }
  }

  ids = written.children.map(it => it.id)
  if not (are_distinct(ids) and are_distinct(written.coats.map(it => it.id))) { return none }
  coats = written.coats.map(coat => Coat { ..coat, owner: ids.first_where(id => id == coat.owner) })
  Family { children: written.children, coats, unit: written.unit }
}

fn are_distinct(ids: [Int]) -> Bool {
  every later in 0..ids.size {
    every earlier in 0..later { ids[earlier] != ids[later] }
  }
}

pub type Change =
  | add_child(Profile)
  | edit_child(id: Int, profile: Profile)
  | remove_child(id: Int)
  | add_mark(id: Int, mark: Mark)
  | remove_mark(id: Int, mark: Mark)
  | add_coat(Coat)
  | edit_coat(Coat)
  | remove_coat(id: Int)
  | set_unit(Unit)

// The child or the coat was removed meanwhile, as it may be in another tab.
pub data Gone {}

pub fn Family.new() -> Family { Family { children: [], coats: [] } }

pub fn Family.child(self, id: Int) -> Child? { @children.first_where(child => child.id == id) }

pub fn Family.eldest_first(self) -> List<Child> { @children.sorted_by(child => child.birth_day()) }

pub spec fn Family.is_elder(self, a: Child, b: Child) -> Bool {
  if a.birth_day() != b.birth_day() { return a.birth_day() < b.birth_day() }
  any later in 0..@children.size {
    any earlier in 0..later { @children[earlier] == a and @children[later] == b }
  }
}

pub spec fn Family.has_mark(self, id: Int, mark: Mark) -> Bool {
  any child in @children { child.id == id and child.marks.has(mark) }
}

spec fn Family.has_room_for(self, id: Int, mark: Mark) -> Bool {
  any child in @children {
    child.id == id
      and child.profile.born <= mark.date
      and child.marks.all(it => it.date != mark.date)
  }
}

pub spec fn Family.has_profile(self, id: Int, profile: Profile) -> Bool {
  any child in @children { child.id == id and child.profile == profile }
}

spec fn Family.has_child(self, id: Int) -> Bool {
  any child in @children { child.id == id }
}

spec fn Family.has_coat(self, id: Int) -> Bool {
  any coat in @coats { coat.id == id }
}

spec fn Family.has_owner_of(self, coat: Coat) -> Bool {
  if coat.owner is some(owner) { @has_child(owner) } else { true }
}

pub fn Family.apply(edit self, change: Change) {
  claim if fails { self == old self }

  // A measured height stays just as it is, unless that very mark or its child is removed.
  claim every child in old @children {
    every mark in child.marks {
      @has_mark(child.id, mark)
        or change == :remove_mark(child.id, mark)
        or change == :remove_child(child.id)
    }
  }

  // No mark appears unless it was entered.
  claim every child in @children {
    every mark in child.marks {
      (old self).has_mark(child.id, mark) or change == :add_mark(child.id, mark)
    }
  }

  // A mark is taken just as it's entered, unless its day is before the birth or already marked.
  claim if change is :add_mark(id, mark) {
    succeeds == (old self).has_room_for(id, mark) and (fails or @has_mark(id, mark))
  }

  claim if change is :remove_mark(id, mark) { not @has_mark(id, mark) }

  // The birthdays and the ranges that a plan goes by are the ones that were entered.
  claim every child in old @children {
    if change is :edit_child(id, profile) and id == child.id and succeeds {
      @has_profile(id, profile)
    } else {
      @has_profile(child.id, child.profile) or change == :remove_child(child.id)
    }
  }

  claim if change is :add_child(profile) { succeeds and @children.last()?.profile == profile }
  claim every coat in old @coats {
    if change is :edit_coat(edited) and edited.id == coat.id and succeeds {
      @coats.has(edited)
    } else if change is :remove_child(id) and coat.owner == id and succeeds {
      @coats.has(Coat { ..coat, owner: none })
    } else {
      @coats.has(coat) or change == :remove_coat(coat.id)
    }
  }

  claim if change is :add_coat(coat) and succeeds {
    @coats.last() is some(added) and added == Coat { ..coat, id: added.id }
  }

  // Nobody becomes a coat's owner without being named as that.
  claim every coat in @coats {
    coat.owner is none
      or (old @coats).has(coat)
      or change == :edit_coat(coat)
      or change is :add_coat(added) and coat == Coat { ..added, id: coat.id }
  }

  // Any other edit is taken too, unless what it names has gone or a birthday would follow a mark.
  claim match change {
    :edit_child(id, profile) => succeeds == any child in old @children {
      child.id == id and child.marks.all(mark => profile.born <= mark.date)
    }
    :add_coat(coat) => succeeds == (old self).has_owner_of(coat)
    :edit_coat(coat) => succeeds == ((old self).has_coat(coat.id) and (old self).has_owner_of(coat))
    :remove_child(id) => succeeds == (old self).has_child(id) and not @has_child(id)
    :remove_coat(id) => succeeds == (old self).has_coat(id) and not @has_coat(id)
    :set_unit(unit) => succeeds and @unit == unit
    :add_child(_) | :add_mark(_, _) | :remove_mark(_, _) => true
  }

  // No cousin or coat appears unless it was entered.
  claim @children.size <= (old @children).size + Int(change is :add_child(_))
  claim @coats.size <= (old @coats).size + Int(change is :add_coat(_))

  if change is :add_coat(coat) | :edit_coat(coat) and coat.owner is some(owner) {
    if @child(owner) is none { fail Gone {} }
  }

  match change {
    :add_child(profile) => @children.push(Child(unused_id(@children.map(it => it.id)), profile))
    :edit_child(id, profile) => @children[@child_position(id)].set_profile(profile)
    :remove_child(id) => @remove_child(id)
    :add_mark(id, mark) => @children[@child_position(id)].add_mark(mark)
    :remove_mark(id, mark) => @children[@child_position(id)].remove_mark(mark)
    :add_coat(coat) => @coats.push(Coat { ..coat, id: unused_id(@coats.map(it => it.id)) })
    :edit_coat(coat) => @coats[@coat_position(coat.id)] = coat
    :remove_coat(id) => _ = @coats.remove(@coat_position(id))
    :set_unit(unit) => @unit = unit
  }
}

fn Family.remove_child(edit self, id: Int) {
  _ = @children.remove(@child_position(id))
  for edit coat in @coats {
    if coat.owner == id { coat.owner = none }
  }
}

fn Family.child_position(self, id: Int) -> Size {
  @children.find_where(child => child.id == id) else fail Gone {}
}

fn Family.coat_position(self, id: Int) -> Size {
  @coats.find_where(coat => coat.id == id) else fail Gone {}
}

fn unused_id(ids: [Int]) -> Int {
  claim every id in ids { id < result }

  (ids.max() else 0) + 1
}
