// What each coat is doing at one instant.
import ../art/figure { Build }
import ../rules/coat { Coat }
import ../rules/plan { Plan }
import ../rules/story { Place, place_before, place_of }
import ./glide { Instant, ease, whole }
import ./layout { Layout, centimeters, floor_y, rail_y, window_y }
import ./pose { Leap, Pose }
import ./stance { Stance }

// All that a coat's pose depends on. `stances` has one for each child.
pub type Room { plan: read Plan, layout: Layout, stances: [Stance], instant: Instant }

pub data Trail { key winter: Int, outline: Text, opacity: F64 }

pub fn Room.new(plan: read Plan, layout: Layout, stances: [Stance], instant: Instant) -> Room {
  Room { plan, layout, stances, instant }
}

// Children who are aligned by age are in different years, so their coats go up to the attic.
pub fn Room.pose_of(self, coat: Size) -> Pose {
  pose = @pose_by_winter(coat)
  is_down = pose.across > 0.0 and pose != @hanging(coat)
  if not is_down or @instant.alignment == 0.0 { return pose }
  if @instant.alignment == 1.0 { return @hanging(coat) }
  Leap { from: pose, to: @hanging(coat) }.pose_at(@instant.aligned())
}

fn Room.pose_by_winter(self, coat: Size) -> Pose {
  now = @winter()
  if @leap_into(coat, now + 1) is some(leap) { return leap.pose_at(@progress(coat)) }
  @pose_in(place_of(@plan, coat, now), coat)
}

// Whether a coat has left the picture, and hasn't begun to come back.
pub fn Room.is_gone(self, coat: Size) -> Bool {
  place_of(@plan, coat, @winter()) == :gone and @pose_by_winter(coat).across == 0.0
}

// A coat trails the leap that it's making, and the last one until that fades. One that's being
// followed trails every leap that it has made. None trails a ribbon as it goes.
pub fn Room.trails_of(self, coat: Size, is_followed: Bool) -> List<Trail> {
  now = @winter()
  var trails = List<Trail>()
  for winter in (if is_followed { 0 } else { now })..=now + 1 {
    leap = @leap_into(coat, winter) else continue
    if place_of(@plan, coat, winter) == :gone { continue }
    progress = if winter > now { @progress(coat) } else { 1.0 }
    freshness = if is_followed or winter > now { 1.0 } else { 1.0 - ease(@year_gone(), 0.0, 0.5) }
    opacity = freshness * (1.0 - @instant.aligned())
    if progress > 0.0 {
      trails.push(Trail { winter, outline: leap.ribbon(progress), opacity })
    }
  }

  trails
}

// The position of the latest winter whose New Year has come.
fn Room.winter(self) -> Size { @plan.position_of(whole(@instant.year)) }

fn Room.year_gone(self) -> F64 { @instant.year - @instant.year.floor() }

// Coats leap between March and November, and not quite all at once.
fn Room.progress(self, coat: Size) -> F64 {
  delay = 0.05 * F64(coat % 3)
  ease(@year_gone(), 0.18 + delay, 0.8 + delay)
}

fn Room.leap_into(self, coat: Size, winter: Size) -> Leap? {
  if winter >= @plan.winters.size { return none }
  (from, to) = (place_before(@plan, coat, winter), place_of(@plan, coat, winter))
  if from == to { return none }
  Leap { from: @pose_in(from, coat), to: @pose_in(to, coat) }
}

// A coat comes in at the attic's window, and goes out by it.
fn Room.pose_in(self, place: Place, coat: Size) -> Pose {
  match place {
    :not_yet | :gone => Pose { x: @layout.width / 2.0, y: window_y, across: 0.0, down: 0.0 }
    :attic => @hanging(coat)
    :worn(child) => @worn(coat, child)
  }
}

fn Room.hanging(self, coat: Size) -> Pose {
  build = Build(min(size_of(@plan.coats[coat]), 150.0))
  scale = min(1.05, @layout.hanger_gap() / 40.0)
  Pose {
    x: @layout.hanger_x(coat),
    y: rail_y + 13.0,
    across: build.across * scale * 1.15,
    down: build.down * scale,
  }
}

// A coat is long on a child who has just grown into it, and short by the time that it's outgrown.
fn Room.worn(self, coat: Size, child: Size) -> Pose {
  height = @stances[child].height
  build = Build(height)
  scale = @layout.units_per_cm()
  slack = (size_of(@plan.coats[coat]) / height).clamp(0.9, 1.08)
  Pose {
    x: @layout.standing_x(child),
    y: floor_y + build.neck_y * scale,
    across: build.across * scale,
    down: build.down * scale * slack,
  }
}

fn size_of(coat: Coat) -> F64 { centimeters(coat.low + coat.high) / 2.0 }
