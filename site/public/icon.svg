<svg xmlns="http://www.w3.org/2000/svg" viewBox="0 0 32 32">
  <rect width="32" height="32" rx="7" fill="#b3262d"/>
  <path d="M12 5v21c6-3 10-6 10-9.5 0-4-6-4.5-10-.5" fill="none" stroke="#fff6e3" stroke-width="3" stroke-linecap="round" stroke-linejoin="round"/>
</svg>
