<svg xmlns="http://www.w3.org/2000/svg" viewBox="-16 -16 32 32">
  <rect x="-16" y="-16" width="32" height="32" rx="6" fill="#0d1c38"/>
  <path fill="none" stroke="#e9f1ff" d="M-15 0H15M-8-14 8 14M8-14-8 14M12 0 6 10.5H-6L-12 0-6-10.5H6ZM7 0 3.5 6H-3.5L-7 0-3.5-6H3.5Z"/>
  <circle r="3" fill="#f0c274"/>
</svg>
