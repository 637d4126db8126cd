.verdict { flex: 1 1 24rem; display: flex; align-items: center; gap: clamp(1rem, 3vw, 2rem) }
.verdict > div { flex: 1; display: grid; gap: .6rem }
