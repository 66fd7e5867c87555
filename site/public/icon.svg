<svg xmlns="http://www.w3.org/2000/svg" viewBox="-62 -18 124 124">
  <path d="M-23 4q0-20 23-20t23 20q11 3 14 14l10 58-16 3-2-9 2 30q-31 7-62 0l2-30-2 9-16-3 10-58q3-11 14-14z" fill="#c8402f"/>
  <path d="M-12 30h24M-12 50h24M-12 70h24" stroke="#f6e6c4" stroke-width="7" stroke-linecap="round"/>
</svg>
