<svg xmlns="http://www.w3.org/2000/svg" viewBox="0 0 32 32">
  <rect width="32" height="32" rx="8" fill="#54348f"/>
  <path d="M11 12.5a5 5 0 1 1 7.5 4.3C17 17.7 16 18.4 16 20" fill="none" stroke="#ffcf5c" stroke-width="3.4" stroke-linecap="round"/>
  <circle cx="16" cy="25" r="2" fill="#ffcf5c"/>
</svg>
