<svg xmlns="http://www.w3.org/2000/svg" viewBox="0 0 32 32">
  <rect width="32" height="32" rx="7" fill="#07141f"/>
  <path d="M17 15a2 2 0 0 0-4 0 4 4 0 0 0 8 0 7.5 7.5 0 0 0-15 0 11 11 0 0 0 11 11h9" fill="none" stroke="#f0c064" stroke-width="2.6" stroke-linecap="round"/>
</svg>
