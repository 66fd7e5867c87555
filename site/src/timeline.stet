// The controls under the scene.
import icons { Icon }
import ./rules/season
import ./state/playhead
import ./state/saved

pub view Timeline() {
  <div class="timeline">
    <button class="primary play" on.click={playhead.toggle_playing()}>
      if playhead.is_playing {
        <Icon name={icons.pause}/>
        "Pause"
      } else {
        <Icon name={icons.play}/>
        "Play"
      }
    </button>
    <WinterSlider/>
  </div>
}

view WinterSlider() {
  (first, last) = (saved.plan.first_year(), saved.plan.last_year())

  <input
    type="range"
    aria-label="Winter"
    aria-valuetext={season.label(playhead.year)}
    min={first}
    max={last}
    value={Int(playhead.year)}
    on.input={playhead.go_to_year(value)}
  />
  <div class="stepper">
    <button
      class="ghost icon"
      aria-label="Previous winter"
      disabled={playhead.year == first}
      on.click={playhead.go_to_year(playhead.year - 1)}
    >
      <Icon name={icons.chevron_left}/>
    </button>
    <output>{season.label(playhead.year)}</output>
    <button
      class="ghost icon"
      aria-label="Next winter"
      disabled={playhead.year == last}
      on.click={playhead.go_to_year(playhead.year + 1)}
    >
      <Icon name={icons.chevron_right}/>
    </button>
  </div>
}
