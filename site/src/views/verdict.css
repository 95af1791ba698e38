h2 { font-size: 2rem; font-weight: 700; line-height: 1.15 }
