.arms, .eyes, .cheeks, .smile { fill: none; stroke-linecap: round; stroke-linejoin: round }
.arms { stroke-width: 10 }
.stripes { stroke: #fff; stroke-opacity: 0.8; stroke-width: 6 }
.eyes { stroke: #2a1c17; stroke-width: 1.9 }
.cheeks { stroke: #e4574d; stroke-opacity: 0.3; stroke-width: 3.6 }
.smile { stroke: #57251d; stroke-width: 0.9 }
.portrait { width: var(--portrait-size, 2.5rem); flex: none }
