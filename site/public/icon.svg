<svg xmlns="http://www.w3.org/2000/svg" viewBox="0 0 32 32">
  <path d="M7 19V15Q7 7 16 7T25 15V26" fill="none" stroke="#b9ab8d" stroke-width="3"/>
  <circle cx="16" cy="6" r="5" fill="#d49a12"/>
  <circle cx="7" cy="19" r="5" fill="#c2412d"/>
  <circle cx="25" cy="26" r="5" fill="#1f6699"/>
</svg>
