// Why heights that are taken together leave just the family that they would one at a time. A plan
// is made from nothing but the family and the winter, so it's the same too. None of this is run.
part of family

pub fn is_as_one_at_a_time(
  family: Family,
  date: Day,
  rows: List<Measuring>,
  in_turn: List<Measuring>,
) -> Bool {
  proved require is_permutation(rows, in_turn)
  claim succeeds == can_measure(family.children, date, rows)
  claim fails or result

  var together = copy family
  together.apply(:add_marks(date, rows))
  singly = one_at_a_time(family, date, in_turn)
  prove every at, child in together.children { child.marks == singly.children[at].marks } by {
    same_members_sorted(child.marks, singly.children[at].marks, (a, b) => a.day() < b.day())
  }

  together == singly
}

fn one_at_a_time(before: Family, date: Day, rows: [Measuring]) -> Family {
  claim succeeds == can_measure(before.children, date, rows)
  claim if succeeds { result.is_measured_from(before, date, rows) }

  var family = copy before
  for done, row in rows {
    // The rows so far could have been taken together, and have done just what that would.
    invariant can_measure(before.children, date, rows[..done])
    invariant family.is_measured_from(before, date, rows[..done])

    // An earlier row for this child would have left a mark on that day.
    prove every earlier in rows[..done] {
      every child in family.children {
        earlier.child != child.id or child.marks.has(Mark { date, height: earlier.height })
      }
    }

    family.apply(:add_mark(row.child, Mark { date, height: row.height }))
  }

  family
}
