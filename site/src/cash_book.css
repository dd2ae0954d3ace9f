h2, h3, p, .card { margin: 0 }
