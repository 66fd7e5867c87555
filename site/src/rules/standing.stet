// Whose a coat is as a winter begins, and whether it's old or new. The matching, the page's guesses
// and what's said of a coat all go by this.
import ./child { Child }
import ./coat { Coat }
import ./note { Note }
import ./winter { Winter, is_unworn }

// A coat is old if its owner wore it last winter, or if it's waiting under a note that says so.
pub data Owner { id: Int, is_old: Bool }

// `note` is the one that the coat is waiting under: its latest, unless it has been worn since.
pub data Standing { owner: Owner?, note: Note? }

// `earlier` has the winters so far, in which the coat's position is `at`. Its notes for winters
// after `noted_by` are passed over.
pub fn Standing.new(
  children: [Child],
  earlier: [Winter],
  coat: Coat,
  at: Size,
  noted_by: Int,
) -> Standing {
  proved require every winter in earlier { winter.picks.size == children.size }

  note = coat.latest_note(noted_by)
  if not was_worn(earlier, at, note?.winter else coat.first_winter) {
    return Standing { owner: named_owner(coat, note), note }
  }

  // A coat that has been worn, and has then rested in the attic, has no owner.
  wearer = earlier.last()?.picks.find(some(at))
  Standing {
    owner: wearer.map(child => Owner { id: children[child].id, is_old: true }),
    note: none,
  }
}

// A note overrules "Who has it then".
fn named_owner(coat: Coat, latest: Note?) -> Owner? {
  note = latest else return Owner { id: try coat.first_owner, is_old: false }
  Owner { id: try note.cousin(), is_old: note.is_old }
}

fn was_worn(winters: [Winter], coat: Size, since: Int) -> Bool {
  claim result == not is_unworn(winters, coat, since)

  winters.any(winter => winter.year >= since and winter.picks.has(some(coat)))
}
