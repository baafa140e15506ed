<svg xmlns="http://www.w3.org/2000/svg" viewBox="0 0 32 32">
  <circle cx="16" cy="16" r="14.5" fill="#e9c48a" stroke="#5b3a1e" stroke-width="3"/>
  <g fill="none" stroke="#8a5a2b" stroke-width="1.3">
    <circle cx="15.6" cy="16.4" r="10"/><circle cx="15.4" cy="16.6" r="8"/><circle cx="15" cy="17" r="4"/>
  </g>
  <circle cx="15" cy="17" r="1.2" fill="#5b3a1e"/>
</svg>
