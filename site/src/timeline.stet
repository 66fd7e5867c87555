// The controls under the scene, which move through the winters or the ages.
import icons { Icon }
import ./rules/season
import ./state/playhead

live noun: Text = if playhead.mode == :by_age { "age" } else { "winter" }

live label = if playhead.mode == :by_age {
  "Age {playhead.age}"
} else {
  season.label(playhead.year)
}

pub view Timeline() {
  <div class="timeline">
    <button
      class="primary play"
      disabled={playhead.first_step == playhead.last_step}
      on.click={playhead.toggle_playing()}
    >
      if playhead.is_playing {
        <Icon name={icons.pause}/>
        "Pause"
      } else {
        <Icon name={icons.play}/>
        "Play"
      }
    </button>
    <input
      type="range"
      key={playhead.mode}
      aria-label={if playhead.mode == :by_age { "Age" } else { "Winter" }}
      aria-valuetext={@label}
      min={playhead.first_step}
      max={playhead.last_step}
      value={playhead.step}
      on.input={playhead.go_to_step(value)}
    />
    <Stepper/>
  </div>
}

view Stepper() {
  <div class="stepper">
    <button
      class="ghost icon"
      aria-label="Previous {@noun}"
      disabled={playhead.step == playhead.first_step}
      on.click={playhead.go_to_step(playhead.step - 1)}
    >
      <Icon name={icons.chevron_left}/>
    </button>
    <output>{@label}</output>
    <button
      class="ghost icon"
      aria-label="Next {@noun}"
      disabled={playhead.step == playhead.last_step}
      on.click={playhead.go_to_step(playhead.step + 1)}
    >
      <Icon name={icons.chevron_right}/>
    </button>
  </div>
}
