<svg xmlns="http://www.w3.org/2000/svg" viewBox="-16 -16 32 32" fill="none" stroke-width="3" stroke-linecap="round">
  <circle r="16" fill="#0a0d18"/>
  <circle r="11" stroke="white"/>
  <path d="M-4 -4 L4 4 M-4 4 L4 -4" stroke="#ffc857"/>
</svg>
