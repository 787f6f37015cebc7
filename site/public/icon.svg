<svg xmlns="http://www.w3.org/2000/svg" viewBox="0 0 32 32" fill="none" stroke-width="5">
  <rect width="32" height="32" rx="7" fill="#17181c"/>
  <path d="M5 22C16 22 16 10 27 10" stroke="#e0393e"/>
  <path d="M5 10C16 10 16 22 27 22" stroke="#1aa260"/>
</svg>
