<svg xmlns="http://www.w3.org/2000/svg" viewBox="0 0 32 32"><rect width="32" height="32" rx="5" fill="#14468f"/><g fill="none" stroke="#fff" stroke-width="2" stroke-linecap="round"><circle cx="8" cy="16" r="2" fill="#fff"/><path d="M14 11a8 8 0 0 1 0 10M18 8a13 13 0 0 1 0 16M23 5a18 18 0 0 1 0 22"/></g></svg>
