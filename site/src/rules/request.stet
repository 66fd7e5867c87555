// All that a person can ask to have done to the family, short of replacing it.
import ./family { Change, Family }
import ./note { Noting }
import ./noting { note_as_seen }
import ./season { Year }
import ./seen { apply_as_seen }

pub type Request = change(Change) | notes(winter: Year, rows: List<Noting>)

// `seen` is the family by which the person decided on it.
pub fn carry_out(request: Request, edit family: Family, seen: Family) {
  claim if fails { family == old family }

  match request {
    :change(change) => apply_as_seen(edit family, seen, change)
    :notes(winter, rows) => note_as_seen(edit family, seen, winter, rows)
  }
}
