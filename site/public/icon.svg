<svg xmlns="http://www.w3.org/2000/svg" viewBox="0 0 32 32" stroke-linecap="round">
  <rect width="32" height="32" rx="7" fill="#24123f"/>
  <path d="M6 28 8 18M13 28l-1-9M18 28l1-9M26 28l-2-10" stroke="#ff7ac8" stroke-width="2.5"/>
  <path d="m5 11 8 3 7-1" fill="none" stroke="#ffd83d" stroke-width="4.5"/>
  <circle cx="25" cy="10.5" r="3.6" fill="#ffd2b0"/>
</svg>
