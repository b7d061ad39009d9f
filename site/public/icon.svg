<svg xmlns="http://www.w3.org/2000/svg" viewBox="0 0 32 32">
  <rect width="32" height="32" rx="7" fill="#171d26"/>
  <circle cx="16" cy="16" r="10.5" fill="none" stroke="#d9583b" stroke-width="2.5"/>
  <circle cx="16" cy="16" r="5.5" fill="#ffe08a"/>
</svg>
