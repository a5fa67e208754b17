<svg xmlns="http://www.w3.org/2000/svg" viewBox="0 0 64 64"><path d="M11 52L4 14l16 16L32 8l12 22l16-16l-7 38z" fill="#ffd23f" stroke="#2a1712" stroke-width="4" stroke-linejoin="round"/><circle cx="32" cy="39" r="5" fill="#d1203a"/></svg>
