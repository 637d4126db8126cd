.welcome {
  display: grid;
  grid-template-columns: 1.3fr 1fr;
  align-items: center;
  gap: 2rem 4rem;
  max-width: 66rem;
  min-height: 100dvh;
  margin-inline: auto;
  padding: 2rem 1.25rem;
}
.pitch { display: grid; gap: 1.25rem }
h1 { margin: 0; font-size: clamp(2rem, 4.5vw, 3rem); line-height: 1.1 }
em { color: var(--primary-text) }
.pitch > p { margin: 0; font-size: 1.1rem; color: var(--muted-foreground) }

@media (max-width: 48rem) {
  .welcome { grid-template-columns: 1fr; align-content: start }
}
