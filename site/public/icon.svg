<svg xmlns="http://www.w3.org/2000/svg" viewBox="0 0 32 32">
  <rect width="32" height="32" rx="7" fill="#5b46d9"/>
  <path d="M5 23h6v-7h7V9h9" fill="none" stroke="#fff" stroke-width="3"/>
  <circle cx="23" cy="22" r="3.5" fill="#ffc857"/>
</svg>
