// The house, with the cousins in its doorway.
import ../art/figure { Body, Build, Head }
import ../rules/season
import ../state/playhead
import ../state/saved
import ../words
import ./house { House }
import ./lane { HeightTag, NamePlate, PencilMarks }
import ./layout { Layout, floor_y, house_height }
import ./stance { Stance }

live layout = Layout(saved.plan)
live stances = saved.plan.children.map(child => Stance(child, playhead.instant))

pub view Scene() {
  <div class="scene">
    <svg
      viewBox="0 0 {@layout.width} {house_height}"
      style.min-width="{@layout.width / 3.0}px"
      role="img"
      aria-label="The cousins in the doorway, in the winter of {season.label(playhead.year)}"
    >
      <House layout={@layout} unit={saved.unit}/>
      for lane, child in saved.plan.children {
        stance = @stances[lane]
        look = child.profile.look
        <g class="cousin">
          <PencilMarks
            child={child}
            lane={lane}
            day={stance.day}
            layout={@layout}
            unit={saved.unit}
          />
          <NamePlate
            name={child.profile.name}
            note={words.age_in_winter(child, playhead.year)}
            x={@layout.standing_x(lane)}
          />
          if stance.presence > 0.0 {
            <g transform={standing(@layout, lane, stance)}>
              <Body look={look} build={Build(stance.height)}/>
              <Head look={look} build={Build(stance.height)}/>
            </g>
            <HeightTag stance={stance} lane={lane} layout={@layout} unit={saved.unit}/>
          }
        </g>
      }
    </svg>
  </div>
}

fn standing(layout: Layout, lane: Int, stance: Stance) -> Text {
  scale = layout.units_per_cm() * stance.presence
  "translate({layout.standing_x(lane)} {floor_y}) scale({scale})"
}
