.topic-icon {
  display: inline-grid;
  place-items: center;
  flex: none;
  width: 2rem;
  height: 2rem;
  border-radius: 50%;
  background: oklch(.65 .17 var(--hue) / .18);
  color: oklch(.6 .14 var(--hue));
}
.topic-icon :global(svg) { width: 1.05rem; height: 1.05rem }
.sleep { --hue: 275 }
.guests { --hue: 60 }
.cleaning { --hue: 170 }
.noise { --hue: 10 }
