.topic-icon {
  display: inline-grid;
  place-items: center;
  flex: none;
  width: 2rem;
  height: 2rem;
  border-radius: 50%;
  background: light-dark(oklch(.93 .05 var(--hue)), oklch(.32 .06 var(--hue)));
  color: light-dark(oklch(.42 .12 var(--hue)), oklch(.86 .09 var(--hue)));
}
.topic-icon :global(svg) { width: 1.05rem; height: 1.05rem }
.sleep { --hue: 275 }
.guests { --hue: 60 }
.cleaning { --hue: 170 }
.noise { --hue: 10 }
