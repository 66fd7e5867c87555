.flakes { stroke: #f4f7fb; stroke-linecap: round }
.roof { fill: none; stroke-width: 13; stroke-linecap: round; stroke-linejoin: round }
.frame { fill: #fffdf7; stroke: #cdbf9f; stroke-width: 2 }
.panel { fill: #f8efdc; stroke: #dccdab; stroke-width: 2 }
.ruler line { stroke: #6a5b48; stroke-width: 1.5 }
.ruler text { fill: #6a5b48; font-size: 14px; text-anchor: end }
.hanger { fill: none; stroke: #6f5a43; stroke-width: 1.6; stroke-linejoin: round }
