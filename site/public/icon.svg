<svg xmlns="http://www.w3.org/2000/svg" viewBox="0 0 32 32"><circle cx="16" cy="16" r="15" fill="#1d2650"/><path d="M16 7v9l-7 4" fill="none" stroke="#f0a558" stroke-width="3" stroke-linecap="round"/></svg>
