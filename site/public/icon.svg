<svg xmlns="http://www.w3.org/2000/svg" viewBox="0 0 32 32">
  <rect x="3" y="3" width="26" height="26" rx="3" fill="#fffaf0" stroke="#5b3fa8" stroke-width="4"/>
  <circle cx="16" cy="16" r="7" fill="#ffbf1f"/>
</svg>
