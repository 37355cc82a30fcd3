<svg xmlns="http://www.w3.org/2000/svg" viewBox="0 0 32 32"><rect width="32" height="32" rx="7" fill="#07101d"/><path d="M16 6 3 22l6 4z" fill="#ff5a5f"/><path d="m16 6-6 21h12z" fill="#fff4d6"/><path d="m16 6 13 16-6 4z" fill="#35e08d"/></svg>
