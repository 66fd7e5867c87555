// Several cousins' heights for one day, which are taken all or none.
part of family

// One cousin's height, among several that were taken on one day.
pub data Measuring { child: Int, height: Height }

// This cousin's height can't be taken, so none of those that came with it are.
pub data Unmeasured { child: Int, obstacle: Obstacle }

pub type Obstacle = removed | edited | refused(Refusal)

// The marks go on a copy, so a row that's refused leaves none of them behind.
fn measured(before: [Child], date: Day, rows: [Measuring]) -> List<Child> {
  proved require have_distinct_ids(before)
  claim succeeds == can_measure(before, date, rows)
  claim if succeeds { have_gained(before, result, date, rows) }

  var children: List<Child> = before
  for done, row in rows {
    invariant can_measure(before, date, rows[..done])
    invariant have_gained(before, children, date, rows[..done])

    at = children.find_where(child => child.id == row.child)
      else fail Unmeasured { child: row.child, obstacle: :removed }

    // An earlier row for this child would have left a mark on that day.
    prove every earlier in rows[..done] {
      earlier.child != row.child or children[at].marks.has(Mark { date, height: earlier.height })
    }

    children[at].add_mark(Mark { date, height: row.height }) catch refusal {
      fail Unmeasured { child: row.child, obstacle: :refused(refusal) }
    }
  }

  children
}

// Each row is for a different child, who was born by that day and has no mark on it.
pub spec fn can_measure(children: [Child], date: Day, rows: [Measuring]) -> Bool {
  every at, row in rows {
    rows[..at].all(earlier => earlier.child != row.child) and any child in children {
      child.id == row.child
        and child.profile.born <= date
        and child.marks.all(it => it.date != date)
    }
  }
}

// They're the same children, and each has the marks that they had and the one in their row.
spec fn have_gained(before: [Child], after: [Child], date: Day, rows: [Measuring]) -> Bool {
  after.size == before.size and every at, child in before {
    (after[at] == child or rows.any(row => row.child == child.id))
      and after[at].id == child.id
      and after[at].profile == child.profile
      and every mark: Mark {
        after[at].marks.has(mark) == (child.marks.has(mark) or is_among(rows, date, child.id, mark))
      }
  }
}

spec fn is_among(rows: [Measuring], date: Day, id: Int, mark: Mark) -> Bool {
  mark.date == date and rows.any(row => row.child == id and row.height == mark.height)
}

spec fn Family.is_measured_from(self, before: Family, date: Day, rows: [Measuring]) -> Bool {
  @coats == before.coats
    and @unit == before.unit
    and have_gained(before.children, @children, date, rows)
}
