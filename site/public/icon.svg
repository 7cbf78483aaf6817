<svg xmlns="http://www.w3.org/2000/svg" viewBox="0 0 32 32">
  <rect width="32" height="32" rx="7" fill="#0d4a7c"/>
  <ellipse cx="16" cy="16" rx="14" ry="11.5" fill="#2ab4c6"/>
  <ellipse cx="16" cy="16" rx="9" ry="7" fill="#8ae0d5" stroke="#f6e3c3" stroke-width="3.5"/>
</svg>
