.scene { overflow-x: auto; background: #243552 }
svg { display: block; width: 100%; user-select: none }
.trails { fill: currentcolor; stroke: currentcolor; stroke-width: 1.2; opacity: 0.8; pointer-events: none; transition: opacity 0.3s }
.trails.dimmed { opacity: 0.12 }
.coat { cursor: pointer }
.coat.followed { filter: drop-shadow(0 0 3px #fff) drop-shadow(0 0 9px #ffc83d) }
