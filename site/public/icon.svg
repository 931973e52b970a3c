<svg xmlns="http://www.w3.org/2000/svg" viewBox="0 0 32 32"><rect width="32" height="32" rx="7" fill="#d4512f"/><path d="M7 26V16a9 9 0 0 1 18 0v10h-5V16a4 4 0 0 0-8 0v10z" fill="#fff"/></svg>
