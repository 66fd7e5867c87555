// The parts of the scene that never move: the night, the attic, the hall and the doorframe.
import ../rules/length { Unit }
import ./layout {
  Layout, centimeters, door_left, floor_y, house_height, lintel_y, rail_y, window_y,
}

const attic_floor_y = 170.0

pub view House(layout: Layout, unit: Unit) {
  <g aria-hidden="true">
    <Night width={layout.width}/>
    <Attic width={layout.width}/>
    <Hangers layout={layout}/>
    <Hall width={layout.width}/>
    <Doorway layout={layout}/>
    <Ruler layout={layout} unit={unit}/>
  </g>
}

view Night(width: F64) {
  <g>
    <pattern id="snow" width="97" height="83" patternUnits="userSpaceOnUse">
      <path d="M9 12h0M48 31h0M80 9h0M22 58h0M69 66h0" class="flakes" stroke-width="4"/>
      <path d="M33 6h0M88 44h0M6 38h0M44 76h0M60 48h0" class="flakes" stroke-width="2"/>
    </pattern>
    <rect width={width} height={house_height} fill="#243552"/>
    <rect width={width} height={house_height} fill="url(#snow)"/>
  </g>
}

view Attic(width: F64) {
  middle = width / 2.0
  roof = "M18 {attic_floor_y + 6.0}L104 62L{middle} 20L{width - 104.0} 62L{width - 18.0} {attic_floor_y + 6.0}"

  <g>
    <pattern id="boards" width="34" height="10" patternUnits="userSpaceOnUse">
      <rect width="34" height="10" fill="#dcbf94"/>
      <path d="M0 0v10" stroke="#c9a878" stroke-width="3"/>
    </pattern>
    <path d="M{width - 236.0} 50v-34h38v40z" fill="#9c4a38"/>
    <path d="M{width - 238.0} 15h42" class="flakes" stroke-width="8"/>
    <path d={roof} fill="url(#boards)"/>
    <path d="M96 {rail_y}H{width - 96.0}" stroke="#8a5b3d" stroke-width="4"/>
    <path d={roof} class="roof" stroke="#f4f7fb" transform="translate(0 -8)"/>
    <path d={roof} class="roof" stroke="#6b4130"/>
    <circle cx={middle} cy={window_y} r="14" fill="#243552" stroke="#8a5b3d" stroke-width="4"/>
    <path d="M{middle - 14.0} {window_y}h28m-14-14v28" stroke="#8a5b3d" stroke-width="2"/>
    <g transform="translate(66 {attic_floor_y})">
      <path d="M0 0v-22q0-10 10-10h36q10 0 10 10v22z" fill="#7b5a8c"/>
      <path d="M0-20h56M12-32v32M44-32v32M28-23v8" stroke="#e2bf6a" stroke-width="3"/>
    </g>
    <g transform="translate({width - 124.0} {attic_floor_y})">
      <path d="M0 0v-24h52v24zM6-24v-18h30v18z" fill="#bb8d55" stroke="#9b7040" stroke-width="2"/>
      <path d="M26-24v9M21-42v7" stroke="#f0e0bd" stroke-width="6"/>
    </g>
  </g>
}

view Hangers(layout: Layout) {
  for coat in 0..layout.hangers {
    <path
      class="hanger"
      d="M{layout.hanger_x(coat)} {rail_y + 11.0}l-12 9h24l-12-9v-7a4 4 0 1 0-4-4"
    />
  }
}

view Hall(width: F64) {
  <g>
    <pattern id="wallpaper" width="22" height="28" patternUnits="userSpaceOnUse">
      <rect width="22" height="28" fill="#9db7a2"/>
      <path d="M5.5 4l2 3-2 3-2-3zM16.5 18l2 3-2 3-2-3z" fill="#e6efdc"/>
    </pattern>
    <rect x="22" y={attic_floor_y} width={width - 44.0} height="460" fill="#6b4130"/>
    <rect x="30" y={attic_floor_y + 12.0} width={width - 60.0} height="380" fill="url(#wallpaper)"/>
    <rect y={floor_y} width={width} height={house_height - floor_y} fill="#6b4130"/>
    <rect y={floor_y} width={width} height="6" fill="#8a5b3d"/>
  </g>
}

view Doorway(layout: Layout) {
  <g>
    <path
      class="frame"
      d="M{door_left - 56.0} {floor_y}V{lintel_y - 20.0}H{layout.door_right() + 22.0}V{floor_y}z"
    />
    for lane in 0..layout.lanes {
      <rect
        class="panel"
        x={layout.lane_left(lane)}
        y={lintel_y}
        width={layout.lane_width()}
        height={floor_y - lintel_y}
      />
    }
  </g>
}

// Every second tick has a number.
view Ruler(layout: Layout, unit: Unit) {
  step = if unit == :inches { 6 } else { 10 }

  <g class="ruler">
    <text x={door_left - 24.0} y={floor_y - 6.0}>{unit.symbol}</text>
    for tick in 1..=layout.tallest / (step * unit.whole()) {
      y = layout.y_of(centimeters(tick * step * unit.whole()))
      <line x1={door_left} x2={door_left - if tick % 2 == 0 { 18.0 } else { 10.0 }} y1={y} y2={y}/>
      if tick % 2 == 0 {
        <text x={door_left - 24.0} y={y + 5.0}>"{tick * step}"</text>
      }
    }
  </g>
}
