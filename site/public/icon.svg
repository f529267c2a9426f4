<svg xmlns="http://www.w3.org/2000/svg" viewBox="0 0 32 32">
  <rect width="32" height="32" rx="7" fill="#3a1f47"/>
  <path d="M7 28V15a9 9 0 0 1 18 0a6 6 0 0 1-12 0a3 3 0 0 1 6 0" fill="none" stroke="#ffa3c7" stroke-width="3.2" stroke-linecap="round"/>
</svg>
