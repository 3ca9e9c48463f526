<svg xmlns="http://www.w3.org/2000/svg" viewBox="0 0 32 32">
  <circle cx="16" cy="16" r="15" fill="#fdfcf7" stroke="#1f4494" stroke-width="2"/>
  <circle cx="16" cy="16" r="11.5" fill="none" stroke="#1f4494" stroke-width="2" stroke-linecap="round" stroke-dasharray="0 4.516"/>
  <path d="M11 13.5h10M11 18.5h10" stroke="#1f4494" stroke-width="2.5" stroke-linecap="round"/>
</svg>
