// Everyone's growth as curves, which slide together when they're aligned by age.
import locale
import time { Date }
import ../rules/child { Child }
import ../rules/season { grown_up_age }
import ../state/playhead
import ../state/saved
import ./growth_axes {
  Axes, Curve, chart_height, chart_width, last_day_of, plot_bottom, plot_left, plot_right, plot_top,
  x_of_age,
}

live curves = saved.plan.children.map(child => Curve(child))
live found_axes = Axes.around(@curves)
live aligned = playhead.instant.aligned()

pub view GrowthChart() {
  axes = @found_axes else return

  <section class="sheet chapter">
    <header>
      <hgroup>
        <h2>"How they grow"</h2>
        <p>"A solid dot was measured. The dashes around it are estimated."</p>
      </hgroup>
      <label>
        <input
          type="checkbox"
          role="switch"
          checked={playhead.mode == :by_age}
          on.change={playhead.set_mode(if checked { :by_age } else { :by_winter })}
        />
        "Align by age"
      </label>
    </header>
    <div class="scroller">
      <svg
        class="growth"
        viewBox="0 0 {chart_width} {chart_height}"
        role="img"
        aria-label="Each cousin’s height from birth to 18"
      >
        <HeightLines axes={axes}/>
        if @aligned < 0.5 { <Calendar axes={axes}/> } else { <Ages/> }
        for at, child in saved.plan.children {
          <Line child={child} curve={@curves[at]} axes={axes}/>
        }
      </svg>
    </div>
    <ul class="key">
      for child in saved.plan.children {
        <li>
          <span style.background-color={child.profile.look.color.paint}></span> {child.profile.name}
        </li>
      }
    </ul>
  </section>
}

view HeightLines(axes: Axes) {
  step = if saved.unit == :inches { 10 } else { 20 }

  <g class="heights">
    for tick in 1..=axes.highest / (step * saved.unit.whole()) {
      height = tick * step * saved.unit.whole()
      if height < axes.lowest { continue }
      y = axes.y_of(height)
      <line x1={plot_left} x2={plot_right} y1={y} y2={y}/>
      <text x={plot_left - 8.0} y={y + 4.0}>"{tick * step} {saved.unit.symbol}"</text>
    }
  </g>
}

view Calendar(axes: Axes) {
  (first, last) =
    (Date.from_day_number(axes.first_day).year, Date.from_day_number(axes.last_day).year)
  chosen = season.new_years_day(playhead.year)

  <g class="ticks">
    for year in first..last {
      if (year - first) % (1 + (last - first) / 20) != 0 { continue }
      <text x={axes.x_of_day(season.new_years_day(year))} y={plot_bottom + 22.0}>"{year + 1}"</text>
    }
  </g>
  if axes.first_day <= chosen <= axes.last_day {
    <Cursor x={axes.x_of_day(chosen)} label={season.label(playhead.year)}/>
  }
}

view Ages() {
  <g class="ticks">
    for age in 0..=grown_up_age {
      <text x={x_of_age(F64(age))} y={plot_bottom + 22.0}>
        if age == 0 { "birth" } else { "{age}" }
      </text>
    }
  </g>
  <Cursor x={x_of_age(F64(playhead.age))} label="age {playhead.age}"/>
}

view Cursor(x: F64, label: Str) {
  <g class="cursor" transform="translate({x} 0)">
    <line y1={plot_top} y2={plot_bottom}/>
    <text y={plot_top - 8.0}>{label}</text>
  </g>
}

view Line(child: Child, curve: Curve, axes: Axes) {
  <g class="line" data-child={child.id} color={child.profile.look.color.paint}>
    <path d={axes.line_of(curve, @aligned)}/>
    for mark in child.marks key mark.date {
      if mark.day() > last_day_of(child) { continue }
      <circle cx={axes.x_of(mark.day(), curve.born, @aligned)} cy={axes.y_of(mark.height)} r="5">
        <title>
          "{child.profile.name}, {locale.date(mark.date)}: {saved.unit.exact(mark.height)}"
        </title>
      </circle>
    }
  </g>
}
