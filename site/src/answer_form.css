main > * { width: 100%; max-width: 52rem; margin-inline: auto }
progress { width: 10rem; max-width: 25% }
form { gap: 1.75rem }
fieldset { display: grid; align-content: start; gap: .5rem; margin: 0; padding: 0; border: 0 }
legend { margin-bottom: .6rem; padding: 0; font-weight: 600 }
small { display: block; font-weight: 400; color: var(--muted-foreground) }

.sides { display: grid; grid-template-columns: repeat(auto-fit, minmax(16rem, 1fr)); gap: 1.75rem }
.levels { display: grid; grid-template-columns: repeat(auto-fit, minmax(13rem, 1fr)); gap: .5rem }

.option {
  display: flex;
  align-items: center;
  gap: .75rem;
  width: auto;
  padding: .75rem 1rem;
  border: 1px solid var(--border);
  border-radius: var(--radius);
  background: var(--card);
  overflow-wrap: anywhere;
  cursor: pointer;
}
.option input { flex: none; margin: 0 }
.option:hover, .option:has(:checked) { border-color: var(--primary) }
.option:has(:checked) { background: color-mix(in oklab, var(--primary) 9%, var(--card)) }
