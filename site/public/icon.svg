<svg xmlns="http://www.w3.org/2000/svg" viewBox="0 0 32 32">
  <rect width="32" height="32" rx="8" fill="#0f6f73"/>
  <g stroke-width="3" stroke-linecap="round">
    <path d="M7 9h6M19 9h3M7 23h3M19 23h6" stroke="#9fd8d6"/>
    <path d="M7 16h6M19 16h6" stroke="#ffd95e"/>
  </g>
</svg>
