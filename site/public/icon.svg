<svg xmlns="http://www.w3.org/2000/svg" viewBox="0 0 32 32"><rect width="32" height="32" rx="7" fill="#1d3a30"/><path d="M3 22 12 6l5 8 3-4 9 12z" fill="#6dbb8a"/><path d="M9 16h14v12H9z" fill="#e2c290"/><path d="M14.500 16h3v5h-3z" fill="#8a5a1c"/></svg>
