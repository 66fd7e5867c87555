// A coat, drawn 100 long, with the back of its neck at the origin.
import ../rules/looks { Color, Cut }

pub view CoatShape(cut: Cut, color: Color) {
  <g fill={color.paint}>
    if cut is :duffle | :parka { <path d="M-24 10q-8-26 24-26t24 26z" class="cloth"/> }
    <path d="M-26 6q-8 2-11 12l-10 58 16 3 9-44zM26 6q8 2 11 12l10 58-16 3-9-44z" class="cloth"/>
    <path
      d="M-11-2q-14 4-17 10l1 34-4 {hem(cut) - 42}q31 7 62 0l-4 {42 - hem(cut)} 1-34q-3-6-17-10z"
      class="cloth"
    />
    match cut {
      :duffle => <Toggles/>
      :puffer => <Quilting/>
      :parka => <FurAndPockets/>
      :peacoat => <Lapels/>
    }
  </g>
}

// A coat on its own, for a list.
pub view CoatIcon(cut: Cut, color: Color) {
  <svg class="coat-icon" viewBox="-60 -17 120 124" aria-hidden="true">
    <CoatShape cut={cut} color={color}/>
  </svg>
}

table hem(cut: Cut) -> Int {
  :duffle or :parka => 100
  :peacoat          => 92
  :puffer           => 86
}

view Toggles() {
  <g>
    <path d="M0 8v95M-22 70h13v15h-13zM22 70h-13v15h13zM-27 24h54" class="seam"/>
    <path d="M-11 32h22M-11 46h22M-11 60h22" class="cord"/>
    <path d="M3 28v8M3 42v8M3 56v8" class="horn"/>
  </g>
}

view Quilting() {
  <g>
    <path d="M-37 22q37 8 74 0M-40 38q40 8 80 0M-43 55q43 8 86 0M-29 72q29 6 58 0" class="seam"/>
    <path d="M-15-4h30v10q-15 5-30 0z" class="cloth"/>
    <path d="M0 2v87" class="zip"/>
  </g>
}

view FurAndPockets() {
  <g>
    <path d="M-27 56h54M-23 68h16v17h-16zM23 68h-16v17h16zM-23 74h16M23 74h-16" class="seam"/>
    <path d="M0 8v95" class="zip"/>
    <path d="M-21-4q4 14 21 14t21-14" class="fur"/>
  </g>
}

view Lapels() {
  <g>
    <path d="M-11-3l-10 14 8 3-3 6 16 12 16-12-3-6 8-3-10-14-11 16z" class="cloth"/>
    <path d="M0 32l14 2v60M-23 64l3 14M23 64l-3 14" class="seam"/>
    <path d="M-8 42h0M8 42h0M-8 56h0M8 56h0M-8 70h0M8 70h0" class="brass"/>
  </g>
}
