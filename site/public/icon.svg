<svg xmlns="http://www.w3.org/2000/svg" viewBox="0 0 100 100">
  <rect width="100" height="100" rx="22" fill="#f68b78"/>
  <path d="M28 48v20q22 14 44 0v-20z" fill="#3d4266"/>
  <path d="M50 23l42 18-42 18-42-18z" fill="#1b1b2f"/>
  <path d="M50 41l30 8v24" fill="none" stroke="#ffc53d" stroke-width="5" stroke-linecap="round"/>
</svg>
