// Several coats' notes for one winter, which are taken all or none.
part of family

// A coat would have a note for this winter, which is before its first.
pub data NotedTooEarly { winter: Year }

// Every row is checked before any is taken. Of two rows for one coat, the first counts.
pub fn Family.set_notes(edit self, winter: Year, rows: [SettledNote]) {
  claim succeeds == rows.all(row => (old self).can_note(winter, row))
  claim if fails { self == old self }

  // Noting some coats does nothing to the others, or to anyone.
  claim @children == old @children and @unit == old @unit
  claim every coat in old @coats { @coats.has(coat) or rows.any(row => row.coat == coat.id) }
  claim @coats.size == (old @coats).size and every at, coat in old @coats {
    @coats[at].details() == coat.details()
      and (fails or every year: Year {
        @coats[at].note_for(year)
          == if year == winter and rows.first_where(row => row.coat == coat.id) is some(row) {
            row.note(winter)
          } else {
            coat.note_for(year)
          }
      })
  }

  for row in rows {
    first_winter = @coats[@coat_position(row.coat)].first_winter
    if row.whereabouts is some(:with_cousin(id)) and @child(id) is none { fail Removed {} }
    if row.whereabouts is not none and winter < first_winter { fail NotedTooEarly { winter } }
  }

  @coats = @coats.map(coat => {
    row = rows.first_where(row => row.coat == coat.id) else return coat
    coat.noted(winter, row.whereabouts, is_old: row.is_old)
  })
}

spec fn Family.can_note(self, winter: Year, row: SettledNote) -> Bool {
  @has_cousin_of(row.whereabouts) and any coat in @coats {
    coat.id == row.coat and (row.whereabouts is none or coat.first_winter <= winter)
  }
}
