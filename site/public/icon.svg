<svg xmlns="http://www.w3.org/2000/svg" viewBox="0 0 32 32">
  <circle cx="16" cy="16" r="14" fill="#e9b15c" stroke="#1d3a2a" stroke-width="4"/>
  <g fill="none" stroke="#8a5a1c" stroke-width="1.5">
    <circle cx="16" cy="16" r="7.5"/>
    <circle cx="16" cy="16" r="3"/>
  </g>
</svg>
