// All that a person has entered, and the changes that they can make to it.
import json { Json }
import ./child { Child, Mark, Profile }
import ./coat { Coat }
import ./length { Unit }

pub type Family {
  pub readonly children: List<Child>,
  pub readonly coats: List<Coat>,
  pub readonly unit: Unit = :centimeters,
}
  // allow(slow-guard): A family has dozens of children and coats at most.
  claim every i, a in @children {
    every j, b in @children { i == j or a.id != b.id }
  }
  // allow(slow-guard): The same goes for its coats.
  claim every i, a in @coats {
    every j, b in @coats { i == j or a.id != b.id }
  }

pub Family is Json

pub type Change =
  | add_child(Profile)
  | edit_child(id: Int, profile: Profile)
  | remove_child(id: Int)
  | add_mark(id: Int, mark: Mark)
  | remove_mark(id: Int, mark: Mark)
  | add_coat(Coat)
  | edit_coat(Coat)
  | remove_coat(id: Int)
  | set_unit(Unit)

// The child or the coat was removed meanwhile, as it may be in another tab.
pub data Gone {}

pub fn Family.new() -> Family { Family { children: [], coats: [] } }

pub fn Family.child(self, id: Int) -> Child? { @children.first_where(child => child.id == id) }

pub fn Family.eldest_first(self) -> List<Child> { @children.sorted_by(child => child.birth_day()) }

spec fn Family.has_mark(self, id: Int, mark: Mark) -> Bool {
  any child in @children { child.id == id and child.marks.has(mark) }
}

pub fn Family.apply(edit self, change: Change) {
  // A measured height stays just as it is, unless that very mark or its child is removed.
  claim every child in old @children {
    every mark in child.marks {
      @has_mark(child.id, mark)
        or change == :remove_mark(child.id, mark)
        or change == :remove_child(child.id)
    }
  }

  // No mark appears unless it was entered.
  claim every child in @children {
    every mark in child.marks {
      (old self).has_mark(child.id, mark) or change == :add_mark(child.id, mark)
    }
  }

  if change is :add_coat(coat) | :edit_coat(coat) and coat.owner is some(owner) {
    if @child(owner) is none { fail Gone {} }
  }

  match change {
    :add_child(profile) => @children.push(Child(unused_id(@children.map(it => it.id)), profile))
    :edit_child(id, profile) => @children[@child_position(id)].set_profile(profile)
    :remove_child(id) => @remove_child(id)
    :add_mark(id, mark) => @children[@child_position(id)].add_mark(mark)
    :remove_mark(id, mark) => @children[@child_position(id)].remove_mark(mark)
    :add_coat(coat) => @coats.push(Coat { ..coat, id: unused_id(@coats.map(it => it.id)) })
    :edit_coat(coat) => @coats[@coat_position(coat.id)] = coat
    :remove_coat(id) => _ = @coats.remove(@coat_position(id))
    :set_unit(unit) => @unit = unit
  }
}

fn Family.remove_child(edit self, id: Int) {
  _ = @children.remove(@child_position(id))
  for edit coat in @coats {
    if coat.owner == id { coat.owner = none }
  }
}

fn Family.child_position(self, id: Int) -> Size {
  @children.find_where(child => child.id == id) else fail Gone {}
}

fn Family.coat_position(self, id: Int) -> Size {
  @coats.find_where(coat => coat.id == id) else fail Gone {}
}

fn unused_id(ids: [Int]) -> Int {
  claim every id in ids { id < result }

  (ids.max() else 0) + 1
}
