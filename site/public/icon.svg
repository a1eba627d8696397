<svg xmlns="http://www.w3.org/2000/svg" viewBox="0 0 32 32">
  <rect width="32" height="32" rx="8" fill="#0f6b62"/>
  <path d="M9 7c0 8 7 6 7 12v6M23 7c0 8-7 6-7 12" fill="none" stroke="#fff" stroke-width="3" stroke-linecap="round"/>
</svg>
