// Where a coat is drawn, and the arc that it leaps along.
import ./glide { mix }

// `x` and `y` are the back of its neck, `across` and `down` are its scales, and `tilt` is in
// degrees.
pub data Pose { x: F64, y: F64, across: F64, down: F64, tilt: F64 = 0.0 }

pub data Leap { from: Pose, to: Pose }

const ribbon_pieces = 36
const ribbon_half_width = 4.5
const half_turn = 3.141592653589793

pub fn Pose.transform(self) -> Text {
  "translate({@x} {@y}) rotate({@tilt}) scale({@across} {@down})"
}

// `progress` runs from 0 to 1.
pub fn Leap.pose_at(self, progress: F64) -> Pose {
  (x, y) = @point_at(progress)
  Pose {
    x,
    y,
    across: mix(@from.across, @to.across, progress),
    down: mix(@from.down, @to.down, progress),
    tilt: 28.0 * (2.0 * half_turn * progress).sin() * if @to.x < @from.x { -1.0 } else { 1.0 },
  }
}

// The arc is a parabola, which rises less the further that the coat has to climb or fall.
fn Leap.point_at(self, progress: F64) -> (F64, F64) {
  lift = max(120.0 - 0.3 * (@to.y - @from.y).abs(), 50.0)
  (
    mix(@from.x, @to.x, progress),
    mix(@from.y, @to.y, progress) - 4.0 * lift * progress * (1.0 - progress),
  )
}

// Returns the outline of a ribbon that twists along the arc, as far as the coat has got.
pub fn Leap.ribbon(self, progress: F64) -> Text {
  shares = List.filled_by(ribbon_pieces + 1, piece => progress * F64(piece) / F64(ribbon_pieces))
  there = shares.map(share => @ribbon_edge(share, 1.0))
  back = shares.reversed().map(share => @ribbon_edge(share, -1.0))
  "M{(there + back).join("L")}z"
}

fn Leap.ribbon_edge(self, share: F64, side: F64) -> Text {
  (x, y) = @point_at(share)
  (next_x, next_y) = @point_at(share + 0.01)
  heading = (next_y - y).atan2(next_x - x)
  reach = side * ribbon_half_width * (4.0 * half_turn * share).cos()
  "{(x - reach * heading.sin()).to_fixed(1)} {(y + reach * heading.cos()).to_fixed(1)}"
}
