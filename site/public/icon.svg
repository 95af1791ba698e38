<svg xmlns="http://www.w3.org/2000/svg" viewBox="0 0 64 64">
  <rect width="64" height="64" rx="14" fill="#9c1420"/>
  <g transform="rotate(30 32 32)">
    <ellipse cx="32" cy="32" rx="16" ry="23" fill="#fffdf7"/>
    <path d="M32 8c-10 18 10 30 0 48" fill="none" stroke="#9c1420" stroke-width="4"/>
  </g>
</svg>
