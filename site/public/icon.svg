<svg xmlns="http://www.w3.org/2000/svg" viewBox="0 0 32 32">
  <rect width="32" height="32" rx="7" fill="#090b1a"/>
  <path d="M9 22 23 10" stroke="#8e97c9" stroke-width="1.5"/>
  <circle cx="9" cy="22" r="4.5" fill="#ffb86b"/>
  <circle cx="23" cy="10" r="3.5" fill="#b9a4ff"/>
</svg>
