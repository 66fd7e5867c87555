.pencil line { stroke-width: 2.5; stroke-linecap: round }
.pencil text { fill: #6a5b48; font-size: 11px }

.height-tag path { stroke: #3b2f27; stroke-width: 2 }
.height-tag rect { fill: #3b2f27; stroke: #3b2f27 }
.height-tag text { fill: #fff; font-size: 14px; font-weight: 600; text-anchor: middle }
.estimated path, .estimated rect { stroke: #7d6c57; stroke-dasharray: 4 4; stroke-width: 1.3 }
.estimated rect { fill: #f8efdc }
.estimated text { fill: #5d4f3e; font-style: italic; font-weight: 400 }

.name-plate { text-anchor: middle }
.name { fill: #fff8ea; font: 600 21px var(--font-heading) }
.note { fill: #ecd5b4; font-size: 15px }

/* The whole house is small on a phone, so its writing is larger and there's less of it. */
@media (max-width: 600px) {
  .pencil text { display: none }
  .height-tag text { font-size: 23px; translate: 0 -2px }
  .height-tag rect { x: -68px; y: -35px; width: 136px; height: 31px; rx: 15px }
  .name { font-size: 27px }
  .note { font-size: 22px; translate: 0 4px }
}
