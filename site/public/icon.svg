<svg xmlns="http://www.w3.org/2000/svg" viewBox="0 0 32 32">
  <path d="M7 24C20 24 12 8 25 8" fill="none" stroke="#8b87a8" stroke-width="3"/>
  <circle cx="7" cy="24" r="6" fill="#1f9268"/>
  <circle cx="25" cy="8" r="6" fill="#6259dd"/>
</svg>
