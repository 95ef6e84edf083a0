<svg xmlns="http://www.w3.org/2000/svg" viewBox="0 0 32 32">
  <path d="M13 25C-2 12 4 1 16 1s18 11 3 24z" fill="#d92b3a"/>
  <path d="M15 25C9 12 11 1 16 1s7 11 1 24z" fill="#ffd530"/>
  <path d="M13 27h6l-1 4h-4z" fill="#80502a"/>
</svg>
