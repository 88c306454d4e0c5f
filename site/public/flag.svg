<svg xmlns="http://www.w3.org/2000/svg" viewBox="0 0 30 30"><path d="M0 0h30v30H0z" fill="#1668d9"/><path d="M10 10h10v10H10z" fill="#fff"/></svg>
