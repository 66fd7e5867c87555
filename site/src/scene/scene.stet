// The house, with the cousins in its doorway and the coats on their way between them.
import ../art/coat_shape { CoatShape }
import ../art/figure { Body, Build, Head }
import ../rules/season
import ../state/following
import ../state/playhead
import ../state/saved
import ../words
import ./flight { Room }
import ./house { House }
import ./lane { HeightTag, NamePlate, PencilMarks }
import ./layout { Layout, floor_y, house_height }
import ./stance { Stance }

live layout = Layout(saved.plan)
live stances = saved.plan.children.map(child => Stance(child, playhead.instant))

live when = match playhead.mode {
  :by_winter => "in the winter of {season.label(playhead.year)}"
  :by_age => "all at age {playhead.age}"
}

pub view Scene() {
  <div class="scene">
    <svg
      viewBox="0 0 {@layout.width} {house_height}"
      style.--house-width="{@layout.width}px"
      role="img"
      aria-label="The cousins in the doorway, {@when}"
    >
      <House layout={@layout} unit={saved.unit}/>
      <Lanes/>
      <Trails/>
      <Bodies/>
      <Coats/>
      <Heads/>
    </svg>
  </div>
}

pub view SceneKey() {
  <p class="key">
    <span class="measured">"measured"</span>
    <span class="guessed">"≈ estimated"</span>
    <span>
      match playhead.mode {
        :by_winter => "Drawn on New Year’s Day. A coat has to fit from December to February."
        :by_age => "Drawn on each one’s own birthday, while the coats wait in the attic."
      }
    </span>
  </p>
}

view Lanes() {
  for lane, child in saved.plan.children {
    <PencilMarks
      child={child}
      lane={lane}
      day={@stances[lane].day}
      layout={@layout}
      unit={saved.unit}
    />
    <NamePlate
      name={child.profile.name}
      note={match playhead.mode {
        :by_winter => words.age_in_winter(child, playhead.year)
        :by_age => "in {child.birthday(playhead.age).year}"
      }}
      x={@layout.standing_x(lane)}
    />
  }
}

view Trails() {
  room = Room(saved.plan, @layout, @stances, playhead.instant)

  for at, coat in saved.plan.coats {
    <g
      class="trails"
      data-coat={coat.id}
      class.dimmed={following.is_dimmed(coat)}
      color={coat.color.paint}
    >
      for trail in room.trails_of(at, following.is_followed(coat)) {
        <path d={trail.outline} opacity={trail.opacity}/>
      }
    </g>
  }
}

view Bodies() {
  for lane, child in saved.plan.children {
    stance = @stances[lane]
    if stance.presence == 0.0 { continue }
    <g class="body" transform={standing(@layout, lane, stance)}>
      <Body look={child.profile.look} build={Build(stance.height)}/>
    </g>
  }
}

// A click on a coat is a shortcut. The keyboard follows one by its button in the sidebar.
view Coats() {
  room = Room(saved.plan, @layout, @stances, playhead.instant)

  for at, coat in saved.plan.coats {
    if room.is_gone(at) { continue }
    <g
      class="coat"
      role="presentation"
      class.followed={following.is_followed(coat)}
      data-coat={coat.id}
      transform={room.pose_of(at).transform()}
      on.click={following.toggle(coat.id)}
    >
      <title>"{coat.name}, {saved.unit.exact_range(coat.low, coat.high)}"</title>
      <CoatShape cut={coat.cut} color={coat.color}/>
    </g>
  }
}

view Heads() {
  for lane, child in saved.plan.children {
    stance = @stances[lane]
    if stance.presence == 0.0 { continue }
    <g class="head" transform={standing(@layout, lane, stance)}>
      <Head look={child.profile.look} build={Build(stance.height)}/>
    </g>
    <HeightTag stance={stance} lane={lane} layout={@layout} unit={saved.unit}/>
  }
}

fn standing(layout: Layout, lane: Int, stance: Stance) -> Text {
  scale = layout.units_per_cm() * stance.presence
  "translate({layout.standing_x(lane)} {floor_y}) scale({scale})"
}
