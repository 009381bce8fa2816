<svg xmlns="http://www.w3.org/2000/svg" viewBox="0 0 32 32"><rect width="32" height="32" rx="7" fill="#fffefb"/><path d="M3 11q13 12 26 0" fill="none" stroke="#1d62c9" stroke-width="4"/><path d="M7 16l4 8H3zM25 16l4 8h-8z" fill="#16794c"/></svg>
