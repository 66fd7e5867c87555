// Where a day and a height fall on the growth chart, which runs along the calendar or along age.
import ../rules/child { Child }
import ../rules/growth { reading_on }
import ../rules/season { grown_up_age }
import ../scene/glide { mix }

pub const chart_width = 1160.0
pub const chart_height = 380.0
pub const plot_left = 58.0
pub const plot_right = 1140.0
pub const plot_top = 26.0
pub const plot_bottom = 350.0

const days_per_year = 365.25
const days_per_sample = 45

// A child's height on each of enough days to draw a smooth line, up to their 18th birthday.
pub data Curve { born: Int, samples: List<(Int, Int)> }

pub data Axes { first_day: Int, last_day: Int, lowest: Int, highest: Int }

pub fn Curve.new(child: Child) -> Curve {
  end = last_day_of(child)
  var days = child.marks.map(mark => mark.day()).filter(day => day < end)
  for day in child.birth_day()..end by days_per_sample { days.push(day) }
  days.push(end)
  Curve {
    born: child.birth_day(),
    samples: days.sorted().map(day => (day, reading_on(child, day).height())),
  }
}

pub fn last_day_of(child: Child) -> Int { child.birthday(grown_up_age).day_number() }

// There's a margin of 5 cm above and below the curves.
pub fn Axes.around(curves: [Curve]) -> Axes? {
  samples = curves.flat_map(curve => curve.samples)
  (days, heights) = (samples.map(sample => sample.0), samples.map(sample => sample.1))
  Axes {
    first_day: try days.min(),
    last_day: try days.max(),
    lowest: (try heights.min()) - 50_000,
    highest: (try heights.max()) + 50_000,
  }
}

pub fn Axes.x_of_day(self, day: Int) -> F64 {
  mix(plot_left, plot_right, F64(day - @first_day) / F64(@last_day - @first_day))
}

pub fn x_of_age(years: F64) -> F64 { mix(plot_left, plot_right, years / F64(grown_up_age)) }

// `aligned` runs from 0 along the calendar to 1 along age.
pub fn Axes.x_of(self, day: Int, born: Int, aligned: F64) -> F64 {
  mix(@x_of_day(day), x_of_age(F64(day - born) / days_per_year), aligned)
}

pub fn Axes.y_of(self, height: Int) -> F64 {
  mix(plot_bottom, plot_top, F64(height - @lowest) / F64(@highest - @lowest))
}

pub fn Axes.line_of(self, curve: Curve, aligned: F64) -> Text {
  points = curve.samples.map(((day, height)) => {
    "{@x_of(day, curve.born, aligned).to_fixed(1)} {@y_of(height).to_fixed(1)}"
  })

  "M{points.join("L")}"
}
