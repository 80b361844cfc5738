<svg xmlns="http://www.w3.org/2000/svg" viewBox="0 0 32 32">
  <rect width="32" height="32" rx="7" fill="#b4461b"/>
  <path d="M8 6v20M16 6v20M24 6v20M8 6h16M8 16h16M8 26h16" stroke="#fff" stroke-width="1.5" stroke-linecap="square"/>
  <circle cx="16" cy="11" r="3.5" fill="#fff"/>
  <circle cx="8" cy="21" r="3.5" fill="#fff"/>
</svg>
