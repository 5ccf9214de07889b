<svg xmlns="http://www.w3.org/2000/svg" viewBox="0 0 32 32">
  <rect x="1" y="5" width="30" height="22" rx="4" fill="#1d6b5a"/>
  <path d="M3 8l13 10L29 8" fill="none" stroke="#f5f0e6" stroke-width="2"/>
  <circle cx="16" cy="18" r="4" fill="#e0a22e"/>
</svg>
