<svg xmlns="http://www.w3.org/2000/svg" viewBox="0 0 16 16"><rect width="16" height="16" rx="2" fill="#e8701f"/><path d="M0 3.5h16M0 6.5h16M0 9.5h16" stroke="#b04a08"/><path d="M6 13h4" stroke="#fff"/></svg>
