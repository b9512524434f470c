<svg xmlns="http://www.w3.org/2000/svg" viewBox="0 0 32 32">
  <clipPath id="tile"><rect width="32" height="32" rx="7"/></clipPath>
  <g clip-path="url(#tile)">
    <rect width="32" height="32" fill="#3d93b3"/>
    <path d="M-4 20C4 20 4 9 9 9s4 13 9 13 4-8 8-8 4 4 10 4v20H-4z" fill="#8fb468" stroke="#f3dfa9" stroke-width="3"/>
  </g>
</svg>
