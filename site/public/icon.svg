<svg xmlns="http://www.w3.org/2000/svg" viewBox="0 0 32 32">
  <rect width="32" height="32" rx="6" fill="#24160f"/>
  <path d="M8 16C8 9 24 11 24 4M16 16C16 9 8 11 8 4M24 16C24 9 16 11 16 4" fill="none" stroke="#e2b45c" stroke-width="2"/>
  <path d="M4.5 16h7v12h-7zM12.5 16h7v12h-7zM20.5 16h7v12h-7z" fill="#f8f1e0"/>
</svg>
