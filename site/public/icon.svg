<svg xmlns="http://www.w3.org/2000/svg" viewBox="0 0 32 32">
  <rect width="32" height="32" rx="8" fill="#121a24"/>
  <circle cx="9.5" cy="16" r="5" fill="none" stroke="#ff6673" stroke-width="3"/>
  <circle cx="22.5" cy="16" r="5" fill="none" stroke="#5c9dff" stroke-width="3"/>
</svg>
