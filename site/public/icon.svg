<svg xmlns="http://www.w3.org/2000/svg" viewBox="-90 -98 176 176">
  <rect x="-90" y="-98" width="176" height="176" rx="36" fill="#17756b"/>
  <g stroke="white" stroke-width="16" stroke-linecap="round" stroke-linejoin="round">
    <path fill="white" d="M-27-10H27V14Q27 30 13 38V52H-13V38Q-27 30-27 14Z"/>
    <path fill="none" d="M-25-10L-42-60M-8-10L-13-70M9-10L17-66M26-8L44-46M-24 24L-48 12L-62-2"/>
  </g>
</svg>
