<svg xmlns="http://www.w3.org/2000/svg" viewBox="0 0 32 32">
  <rect width="32" height="32" rx="6" fill="#faf5e8"/>
  <g fill="#f7adb9" stroke="#3b3a40" stroke-width="2" stroke-linecap="round">
    <path d="M15 4v8l-6 7m6-7 6 7" fill="none"/>
    <circle cx="7.5" cy="21" r="4"/>
    <circle cx="22.5" cy="22" r="6.5"/>
  </g>
</svg>
