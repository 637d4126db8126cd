.start { display: flex; flex-wrap: wrap; align-items: start; gap: 2.5rem }
aside { flex: 1 1 18rem }
ol { flex: 2 1 30rem; display: grid; gap: 1rem; margin: 0; padding: 0; list-style: none }
li { display: grid; grid-template-columns: auto 1fr; gap: 1rem; margin: 0 }
h2 { line-height: 2rem }
.stack { --gap: .6rem }
progress { width: 100% }
.step-number {
  display: grid;
  place-items: center;
  width: 2rem;
  height: 2rem;
  border-radius: 50%;
  background: var(--muted);
  font-weight: 700;
}
.done { background: var(--primary); color: var(--primary-foreground) }
