// What's written in one child's lane: their pencil marks, their height and their name.
import locale
import ../rules/child { Child, Mark }
import ../rules/length { Unit }
import ./layout { Layout, centimeters, floor_y }
import ./stance { Stance }

// A mark is drawn once its day has come.
pub view PencilMarks(child: Child, lane: Int, day: Int, layout: Layout, unit: Unit) {
  <g class="pencil" transform="translate({layout.lane_left(lane)} 0)">
    for (mark, has_label) in labeled(child.marks, layout) key mark.date {
      if mark.day() > day { continue }
      y = layout.y_of(centimeters(mark.height))
      <g>
        <title>"{child.profile.name}, {locale.date(mark.date)}: {unit.exact(mark.height)}"</title>
        <line x1="2" x2="19" y1={y} y2={y} stroke={child.profile.look.color.paint}/>
        if has_label {
          <text x="22" y={y + 3.5}>"’{(mark.date.year % 100).zero_pad(2)}"</text>
        }
      </g>
    }
  </g>
}

// A mark has no year beside it if that would run into an earlier one's.
fn labeled(marks: [Mark], layout: Layout) -> List<(Mark, Bool)> {
  var taken = List<F64>(), found = List<(Mark, Bool)>()
  for mark in marks {
    y = layout.y_of(centimeters(mark.height))
    has_room = taken.all(other => (other - y).abs() >= 9.5)
    if has_room { taken.push(y) }
    found.push((mark, has_room))
  }

  found
}

pub view HeightTag(stance: Stance, lane: Int, layout: Layout, unit: Unit) {
  <g
    class="height-tag"
    class.estimated={stance.reading is :estimated(_)}
    opacity={stance.presence}
    transform="translate({layout.standing_x(lane)} {layout.y_of(stance.height)})"
  >
    <path d="M-52 0h104"/>
    <rect x="-46" y="-25" width="92" height="21" rx="10.5"/>
    <text y="-9.5">{stance.reading.text(unit)}</text>
  </g>
}

pub view NamePlate(name: Str, note: Str, x: F64) {
  <g class="name-plate" transform="translate({x} {floor_y})">
    <text class="name" y="31">{shortened(name, 12)}</text>
    <text class="note" y="52">{note}</text>
  </g>
}

pub fn shortened(name: Str, most: Size) -> Text {
  if name.char_count() <= most { return name }
  var short = ""
  for letter in name.chars {
    if short.char_count() + 1 < most { short.push_char(letter) }
  }

  "{short.trim()}…"
}

expect shortened("Zoë", 3) == "Zoë"
expect shortened("Zoë Marie", 5) == "Zoë…"
