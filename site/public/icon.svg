<svg xmlns="http://www.w3.org/2000/svg" viewBox="0 0 32 32" fill="none" stroke="#fff" stroke-width="2" stroke-linejoin="round">
  <rect width="32" height="32" fill="#12408a" stroke="none"/>
  <path d="M4 20h25l-4 7H6zM7 20v-6h6v6"/>
  <path d="M2 7h28" stroke-dasharray="7 3.5"/>
</svg>
