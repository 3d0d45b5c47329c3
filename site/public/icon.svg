<svg xmlns="http://www.w3.org/2000/svg" viewBox="0 0 16 16">
  <rect width="16" height="16" rx="2" fill="#a8242b"/>
  <path d="M4 0v16M12 0v16" stroke="#1c2f62" stroke-width="4" opacity=".65"/>
  <path d="M0 4h16M0 12h16" stroke="#1c2f62" stroke-width="4" opacity=".65"/>
  <path d="M8 0v16M0 8h16" stroke="#d9a520"/>
</svg>
