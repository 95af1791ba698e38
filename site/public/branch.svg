<svg xmlns="http://www.w3.org/2000/svg" viewBox="0 0 160 80">
  <defs>
    <g id="node">
      <path d="M0 0C-2-20 12-34 32-38 32-18 20-4 0 0zM0 0C20 4 32 18 32 38 12 34-2 20 0 0z" fill="#14532d"/>
      <path d="M26-31 0 0l26 31" fill="none" stroke="#9cc5a1" stroke-width=".8"/>
      <g fill="#9c1420" stroke="#fffdf7" stroke-width="1.2">
        <circle cx="-9" cy="0" r="6.5" fill="#d9892b"/>
        <circle cx="-1" cy="-7" r="7"/>
        <circle cx="-1" cy="7" r="7"/>
        <circle cx="8" cy="0" r="7"/>
      </g>
    </g>
  </defs>
  <path d="M6 40h126" stroke="#5a3b22" stroke-width="3" stroke-linecap="round"/>
  <use href="#node" transform="translate(36 40)"/>
  <use href="#node" transform="translate(86 40) scale(.88)"/>
  <use href="#node" transform="translate(130 40) scale(.7)"/>
</svg>
