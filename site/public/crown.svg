<svg xmlns="http://www.w3.org/2000/svg" viewBox="-20 -30 40 40"><path d="M-14 2-18-19-8-10 0-24 8-10 18-19 14 2Z" fill="#e8b93f" stroke="#7a5510" stroke-width="2" stroke-linejoin="round"/></svg>
