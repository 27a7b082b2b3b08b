<svg xmlns="http://www.w3.org/2000/svg" viewBox="0 0 32 32">
  <rect x="1" y="5" width="30" height="22" rx="3" fill="#24477f"/>
  <path d="M5 10l11 9 11-9" fill="none" stroke="#fffdf8" stroke-width="2.5" stroke-linecap="round"/>
</svg>
