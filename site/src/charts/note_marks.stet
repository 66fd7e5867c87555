// The marks that show notes in the journeys. Each stands at the start of its winter's column.
import ../rules/note { Whereabouts }
import ../rules/plan { Plan }
import ../rules/story
import ../state/following
import ../state/saved
import ../words

table Shape | label: Str                     | outline: Str {
  cousin    | "Noted with a cousin"          | "M0-6l6 6-6 6-6-6z"
  attic     | "Noted in the attic"           | "M0-6l6 11h-12z"
  gone      | "Worn out, lost or given away" | "M0-2.5l3.5-3.5 2.5 2.5-3.5 3.5 3.5 3.5-2.5 2.5-3.5-3.5-3.5 3.5-2.5-2.5 3.5-3.5-3.5-3.5 2.5-2.5z"
}

// `row` is a child's position, or none for the attic.
pub data NoteMark { key coat: Size, whereabouts: Whereabouts, row: Size? }

pub fn marks_in(plan: Plan, at: Size) -> List<NoteMark> {
  var marks = List<NoteMark>()
  for coat in 0..plan.coats.size {
    whereabouts = plan.coats[coat].note_for(plan.winters[at].year)?.whereabouts else continue
    marks.push(NoteMark { coat, whereabouts, row: row_of(whereabouts, plan, coat, at) })
  }

  marks
}

// A coat that goes is marked where its ribbon ends.
fn row_of(whereabouts: Whereabouts, plan: Plan, coat: Size, at: Size) -> Size? {
  if whereabouts is :with_cousin(id) { return plan.children.find_where(child => child.id == id) }
  if whereabouts.is_gone() and story.place_before(plan, coat, at) is :worn(child) { return child }
  none
}

fn shape_of(whereabouts: Whereabouts) -> Shape {
  if whereabouts.is_gone() { :gone } else if whereabouts is :attic { :attic } else { :cousin }
}

pub view MarkSymbol(mark: NoteMark) {
  (coat, whereabouts) = (saved.plan.coats[mark.coat], mark.whereabouts)

  <span
    class="note-mark"
    class.dimmed={following.is_dimmed(coat)}
    style.color={coat.color.paint}
    title="{coat.name}: {words.whereabouts(whereabouts, saved.family)}"
  >
    <Symbol shape={shape_of(whereabouts)}/>
  </span>
}

pub view MarksKey() {
  <ul class="marks-key" aria-label="Key to the notes">
    for shape in Shape.all { <li><Symbol shape={shape}/> {shape.label}</li> }
  </ul>
}

view Symbol(shape: Shape) {
  <svg viewBox="-7 -7 14 14" aria-hidden="true"><path d={shape.outline}/></svg>
}
