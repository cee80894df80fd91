<svg xmlns="http://www.w3.org/2000/svg" viewBox="0 0 32 32">
  <rect width="32" height="32" rx="7" fill="#0e1322"/>
  <path d="M16 28C7 28 3 22 3 15c5 1 8 3 10 6-1-6 0-10 3-14 3 4 4 8 3 14 2-3 5-5 10-6 0 7-4 13-13 13Z" fill="#9fdcb4"/>
  <circle cx="25" cy="7" r="3" fill="#f59ac6"/>
</svg>
