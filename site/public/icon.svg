<svg xmlns="http://www.w3.org/2000/svg" viewBox="0 0 32 32"><rect width="32" height="32" rx="7" fill="#1d3b30"/><path d="M6 7h5v18H6zM13.5 13h5v12h-5z" fill="#9fd3b4"/><path d="M21 19h5v6h-5z" fill="#f0a92e"/></svg>
