<svg xmlns="http://www.w3.org/2000/svg" viewBox="0 0 24 24" fill="none" stroke-width="3.5" stroke-linecap="round">
  <path stroke="#16936b" d="M5 4C5 13 19 11 19 20"/>
  <path stroke="#dc3d4b" d="M19 4C19 13 5 11 5 20"/>
</svg>
