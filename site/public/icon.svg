<svg xmlns="http://www.w3.org/2000/svg" viewBox="0 0 32 32" stroke="#1b2c47" stroke-width="3" stroke-linecap="round">
  <circle cx="16" cy="18" r="12" fill="#ffc93c"/>
  <path d="M12 2h8M16 18l5-6"/>
</svg>
