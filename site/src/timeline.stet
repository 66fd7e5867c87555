// The controls under the scene.
import ./rules/season
import ./state/playhead
import ./state/saved

pub view Timeline() {
  <div class="timeline">
    <input
      type="range"
      aria-label="Winter"
      aria-valuetext={season.label(playhead.year)}
      min={saved.plan.first_year()}
      max={saved.plan.last_year()}
      value={Int(playhead.year)}
      on.input={playhead.go_to_year(value)}
    />
    <output>{season.label(playhead.year)}</output>
  </div>
}
