path { stroke-linecap: round; stroke-linejoin: round }
.cloth { stroke: #0006; stroke-width: 1.8 }
.seam, .cord, .horn, .zip, .fur, .brass { fill: none }
.seam { stroke: #0004; stroke-width: 1.8 }
.cord { stroke: #3a2417; stroke-width: 2 }
.horn { stroke: #f6e6c4; stroke-width: 4 }
.zip { stroke: #fffc; stroke-width: 2.2 }
.fur { stroke: #f6ecd9; stroke-width: 10 }
.brass { stroke: #ecc65c; stroke-width: 6 }
.coat-icon { width: var(--coat-size, 2.25rem); flex: none }
