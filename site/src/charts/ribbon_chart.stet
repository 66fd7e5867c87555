// Every winter at once, with each coat as a ribbon that winds through the family.
import icons { Icon }
import ../art/coat_shape { CoatIcon }
import ../art/figure { Portrait }
import ../panels/coat_button { CoatButton }
import ../rules/season
import ../rules/story
import ../rules/winter { Winter }
import ../state/following
import ../state/playhead
import ../state/saved
import ./note_marks { MarkSymbol, MarksKey, marks_in }
import ./ribbon_path { attic_height, column_width, ribbon_outline, row_height, shelf_y }

// This is the least width of a column, in pixels, as the style sheet has it.
const narrowest_column = 50

pub view RibbonChart() {
  // If the chart doesn't fit, as on a phone, it opens at this winter.
  task show_this_winter {
    await next_draw()
    Window.scroll("journeys", narrowest_column * (saved.plan.position_of(saved.this_winter) - 1), 0)
  }

  <section class="sheet chapter">
    <hgroup>
      <h2>"Every coat’s journey"</h2>
      <p>
        "Pick a coat to follow its ribbon, or a winter to visit it. A snowflake is a cousin with no coat."
      </p>
    </hgroup>
    <div class="scroller" id="journeys">
      <RowNames/>
      <div class="plot">
        for winter in saved.plan.winters key winter.year { <Column winter={winter}/> }
        <Ribbons/>
      </div>
    </div>
    if saved.plan.coats.any(coat => not coat.notes.is_empty()) { <MarksKey/> }
    <ul class="legend">
      for at, coat in saved.plan.coats {
        served = story.winters_served(saved.plan, at)
        <li><CoatButton coat={coat} note={served.with_noun("winter", "winters")}/></li>
      }
    </ul>
  </section>
}

view RowNames() {
  <div class="row-names">
    <div style.height="{attic_height(saved.plan)}px"><span>"Attic"</span></div>
    for child in saved.plan.children {
      <div style.height="{row_height}px">
        <Portrait look={child.profile.look}/>
        <span>{child.profile.name}</span>
      </div>
    }
  </div>
}

view Column(winter: Winter) {
  live marks = marks_in(saved.plan, saved.plan.position_of(winter.year))

  <button
    class="plain column"
    class.past={winter.year < saved.this_winter}
    class.present={winter.year == saved.this_winter}
    aria-label="Visit winter {season.label(winter.year)}"
    aria-pressed={winter.year == playhead.year}
    on.click={playhead.go_to_year(winter.year)}
  >
    <span class="year">{season.label(winter.year)}</span>
    <span class="attic" style.height="{attic_height(saved.plan)}px">
      for mark in @marks.filter(mark => mark.row is none) {
        // Shelves are close together, so neighbors' marks stand side by side.
        <span
          class="shelved"
          class.odd={mark.coat % 2 == 1}
          style.top="{shelf_y(saved.plan, mark.coat)}px"
        >
          <MarkSymbol mark={mark}/>
        </span>
      }
    </span>
    for row, child in saved.plan.children {
      <span
        class="cell"
        class.growing={winter.needs[row] is not none}
        style.height="{row_height}px"
      >
        if winter.picks[row] is some(pick) {
          coat = saved.plan.coats[pick]
          <span
            class="bead"
            class.dimmed={following.is_dimmed(coat)}
            title="{child.profile.name}: {coat.name}"
          >
            <CoatIcon cut={coat.cut} color={coat.color}/>
          </span>
        } else if winter.needs[row] is not none {
          <span class="snowflake" title="{child.profile.name}: no coat">
            <Icon name={icons.snowflake}/>
          </span>
        }
        row_marks = @marks.filter(mark => mark.row == row)
        if not row_marks.is_empty() {
          <span class="marks">
            for mark in row_marks { <MarkSymbol mark={mark}/> }
          </span>
        }
      </span>
    }
  </button>
}

view Ribbons() {
  plan = saved.plan
  height = attic_height(plan) + row_height * plan.children.size

  <svg
    class="ribbons"
    viewBox="0 0 {column_width * plan.winters.size} {height}"
    preserveAspectRatio="none"
    style.height="{height}px"
    aria-hidden="true"
  >
    for at, coat in plan.coats {
      <path
        class.dimmed={following.is_dimmed(coat)}
        role="presentation"
        d={ribbon_outline(plan, at)}
        color={coat.color.paint}
        on.click={following.toggle(coat.id)}
      />
    }
  </svg>
}
