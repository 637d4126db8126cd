.agreement > p { flex: 1 1 20rem; margin: 0 }
p.muted { margin: 0 }
