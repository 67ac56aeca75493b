<svg xmlns="http://www.w3.org/2000/svg" viewBox="0 0 32 32">
  <rect width="32" height="32" rx="7" fill="#0a1226"/>
  <circle cx="16" cy="19" r="9.5" fill="#1d4c68" stroke="#5fd6f2" stroke-width="1.5"/>
  <path d="M4 3h24v4H18v8h-4V7H4z" fill="#e9bb58"/>
</svg>
