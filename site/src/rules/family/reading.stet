// How a family is saved, and how a saved one is read.
part of family

pub Family is Json

// A family as it's saved, which somebody may have edited by hand.
data Written { children: List<Child>, coats: List<Coat>, unit: Unit = :centimeters }

pub Written is Json

pub Family is StandIn {
  fn stand_in(self) -> Written { Written { children: @children, coats: @coats, unit: @unit } }

  fn from_stand_in(take written: Written) -> Family? { read_family(written) }
}

// A coat whose owner isn't in the family is for whoever it fits, and a note that names nobody in it
// is for the attic. Nothing else is changed.
fn read_family(written: Written) -> Family? {
  claim (result is not none)
    == (are_distinct(written.children.map(it => it.id))
      and are_distinct(written.coats.map(it => it.id)))
  claim if result is some(family) {
    family.children == written.children
      and family.unit == written.unit
      and family.coats.size == written.coats.size
      and every at, coat in written.coats { family.has_adopted(coat, family.coats[at]) }
  }

  ids = written.children.map(it => it.id)
  if not (are_distinct(ids) and are_distinct(written.coats.map(it => it.id))) { return none }
  coats = written.coats.map(coat => coat.among(ids))
  Family { children: written.children, coats, unit: written.unit }
}

fn are_distinct(ids: [Int]) -> Bool {
  every later in 0..ids.size {
    every earlier in 0..later { ids[earlier] != ids[later] }
  }
}

// `kept` is `coat`, but for an owner or a note that names somebody who isn't in this family.
spec fn Family.has_adopted(self, coat: Coat, kept: Coat) -> Bool {
  owner = if @has_owner_of(coat) { coat.first_owner } else { none }
  kept.details() == Coat { ..coat.details(), first_owner: owner }
    and kept.notes.size == coat.notes.size
    and every at, note in coat.notes {
      kept.notes[at]
        == if @has_cousin_of(note.whereabouts) {
          note
        } else {
          Note { ..note, whereabouts: :attic }
        }
    }
}
