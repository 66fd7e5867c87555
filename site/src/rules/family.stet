// All that a person has entered. How it's read and edited is in family/.
import json { Json }
import ./child { Child, Day, Mark, Profile, Refusal, have_distinct_ids }
import ./coat { Coat }
import ./length { Height, Unit }
import ./note { Note, SettledNote, Whereabouts }
import ./season { Year }

part family/reading
part family/changes
part family/change_rules
part family/measuring
part family/notes
part proofs/measuring

pub type Family {
  pub readonly children: List<Child>,
  pub readonly coats: List<Coat>,
  pub readonly unit: Unit = :centimeters,
}
  // allow(slow-guard): A family has dozens of children and coats at most.
  claim every i, a in @children {
    every j, b in @children { i == j or a.id != b.id }
  }
  // allow(slow-guard): The same goes for its coats.
  claim every i, a in @coats {
    every j, b in @coats { i == j or a.id != b.id }
  }
  // allow(slow-guard): And for their owners, each of whom is a cousin.
  claim every coat in @coats {
    coat.first_owner is none or @children.any(child => child.id == coat.first_owner)
  }
  // allow(slow-guard): So is everyone whom a note names.
  claim every coat in @coats {
    every note in coat.notes {
      note.cousin() is none or @children.any(child => child.id == note.cousin())
    }
  }
  // Only `apply` can add a child or change one, whatever methods are added later.
  claim every method except [apply] {
    every child in @children { (old self).children.has(child) }
  }

pub fn Family.new() -> Family { Family { children: [], coats: [] } }

pub fn Family.child(self, id: Int) -> Child? { @children.first_where(child => child.id == id) }

pub fn Family.eldest_first(self) -> List<Child> { @children.sorted_by(child => child.birth_day()) }

pub spec fn Family.is_elder(self, a: Child, b: Child) -> Bool {
  if a.birth_day() != b.birth_day() { return a.birth_day() < b.birth_day() }
  any later in 0..@children.size {
    any earlier in 0..later { @children[earlier] == a and @children[later] == b }
  }
}

pub spec fn Family.has_mark(self, id: Int, mark: Mark) -> Bool {
  any child in @children { child.id == id and child.marks.has(mark) }
}

pub spec fn Family.has_profile(self, id: Int, profile: Profile) -> Bool {
  any child in @children { child.id == id and child.profile == profile }
}

spec fn Family.has_child(self, id: Int) -> Bool {
  any child in @children { child.id == id }
}

spec fn Family.has_coat(self, id: Int) -> Bool {
  any coat in @coats { coat.id == id }
}

spec fn Family.has_owner_of(self, coat: Coat) -> Bool {
  if coat.first_owner is some(owner) { @has_child(owner) } else { true }
}

spec fn Family.has_cousin_of(self, whereabouts: Whereabouts?) -> Bool {
  if whereabouts is some(:with_cousin(id)) { @has_child(id) } else { true }
}

pub spec fn Family.has_details(self, coat: Coat) -> Bool {
  any known in @coats { known.details() == coat.details() }
}
