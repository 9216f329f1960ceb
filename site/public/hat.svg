<svg xmlns="http://www.w3.org/2000/svg" viewBox="-44 -58 88 88">
  <rect x="-44" y="-58" width="88" height="88" rx="16" fill="#fbf3de"/>
  <path fill="#2b2118" d="M-25 -2C-28 -50 28 -50 25 -2ZM-38 -6Q0 2 38 -6Q38 7 0 7Q-38 7 -38 -6Z"/>
  <path fill="#b8283a" d="M-25 -12H25V-3H-25Z"/>
</svg>
