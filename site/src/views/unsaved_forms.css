h2 { font-size: 1.35rem; overflow-wrap: anywhere }
