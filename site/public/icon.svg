<svg xmlns="http://www.w3.org/2000/svg" viewBox="0 0 32 32"><path d="M16 2C12 9 6 14 6 20a10 10 0 0 0 20 0C26 14 20 9 16 2Z" fill="#2aa3e6"/><path d="M11 20a5 5 0 0 0 5 5" fill="none" stroke="#fff" stroke-width="2" stroke-linecap="round"/></svg>
