<svg xmlns="http://www.w3.org/2000/svg" viewBox="0 0 32 32">
  <rect width="32" height="32" rx="7" fill="#0d1220"/>
  <circle cx="16" cy="11" r="4" fill="#ffd23f"/>
  <path d="M7 6l9 14 9-14M16 20v8" fill="none" stroke="#ffd23f" stroke-width="4" stroke-linecap="round" stroke-linejoin="round"/>
</svg>
