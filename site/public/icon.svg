<svg xmlns="http://www.w3.org/2000/svg" viewBox="-8 -11 52 52">
  <rect x="-8" y="-11" width="52" height="52" rx="11" fill="#27457f"/>
  <path fill="#f0c64e" d="M1 0H10L9 9H0ZM14 0H20Q23 0 23 4V9H13ZM27 0H32Q36 0 36 4V9Q33 28 7 31V26Q29 22 33 9H26Z"/>
  <path fill="none" stroke="#f0c64e" stroke-width="3" d="M4 8L8 29M20 8Q18 19 9 25"/>
</svg>
