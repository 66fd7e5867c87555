// Where things stand in the house, in the drawing's own units.
import ../rules/child { Child }
import ../rules/growth { reading_on }
import ../rules/plan { Plan }
import ../rules/season

pub const house_height = 620.0
pub const floor_y = 556.0
pub const lintel_y = 214.0
pub const door_left = 116.0
pub const window_y = 49.0
pub const rail_y = 76.0

const least_width = 960.0
const least_lane_width = 146.0
const right_margin = 74.0
const rail_margin = 128.0

// This leaves room over the tallest head for its label.
const headroom = 26.0

// Each child has a lane, which is one panel of the door. `tallest` is in micrometers.
pub data Layout { width: F64, lanes: Int, hangers: Int, tallest: Int }

pub fn Layout.new(plan: Plan) -> Layout {
  lanes = max(plan.children.size, 1)
  width = max(least_width, door_left + least_lane_width * F64(lanes) + right_margin)
  tallest = plan.children.map(greatest_height).max() else 1_700_000
  Layout { width, lanes, hangers: plan.coats.size, tallest }
}

// Between marks, nobody is taller than at both of them, and after the last they only grow.
pub fn greatest_height(child: Child) -> Int {
  grown = reading_on(child, season.last_day(season.last_winter(child) + 1)).height()
  max(grown, child.marks.map(mark => mark.height).max() else 0)
}

pub fn Layout.door_right(self) -> F64 { @width - right_margin }

pub fn Layout.lane_width(self) -> F64 { (@door_right() - door_left) / F64(@lanes) }

pub fn Layout.lane_left(self, lane: Int) -> F64 { door_left + @lane_width() * F64(lane) }

// A child stands a little to the right, to leave their marks in view.
pub fn Layout.standing_x(self, lane: Int) -> F64 { @lane_left(lane) + @lane_width() / 2.0 + 14.0 }

pub fn Layout.units_per_cm(self) -> F64 { (floor_y - lintel_y - headroom) / centimeters(@tallest) }

pub fn Layout.y_of(self, height: F64) -> F64 { floor_y - height * @units_per_cm() }

pub fn centimeters(length: Int) -> F64 { F64(length) / 10_000.0 }

// Each coat has its own hanger on the attic's rail.
pub fn Layout.hanger_x(self, coat: Int) -> F64 { rail_margin + @hanger_gap() * (F64(coat) + 0.5) }

pub fn Layout.hanger_gap(self) -> F64 { (@width - 2.0 * rail_margin) / F64(max(@hangers, 1)) }
