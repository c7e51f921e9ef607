<svg xmlns="http://www.w3.org/2000/svg" viewBox="0 0 36 36">
  <rect width="36" height="36" rx="8" fill="#efd9b0"/>
  <path d="M6 17h24a12 12 0 0 1-24 0" fill="#3f9fd0"/>
  <path d="M4 13C1 37 35 37 32 13C30 30 6 30 4 13" fill="#8f4f28"/>
  <path d="M17 14h2v9h-2z" fill="#5a3a1c"/>
  <path d="M13 16a4 4 0 0 1 0-8a5.2 5.2 0 0 1 10 0a4 4 0 0 1 0 8z" fill="#5d8030"/>
</svg>
