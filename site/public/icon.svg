<svg xmlns="http://www.w3.org/2000/svg" viewBox="0 0 32 32">
  <rect width="32" height="32" rx="7" fill="#16483d"/>
  <path d="M25 24V13h-9v9H7V8h7" fill="none" stroke="#ff7a52" stroke-width="3.5" stroke-linecap="round" stroke-linejoin="round"/>
</svg>
