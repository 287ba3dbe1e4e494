<svg xmlns="http://www.w3.org/2000/svg" viewBox="-16 -16 32 32">
  <path d="M0-14 12-7V7L0 14-12 7V-7Z" fill="#f2ae24" stroke="#f2ae24" stroke-width="3" stroke-linejoin="round"/>
  <circle r="6.5" fill="none" stroke="#2c2721" stroke-width="3" stroke-dasharray="4.5 2.3"/>
</svg>
