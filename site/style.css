@import "stet/look";

@palette { color: #8e2233; gray: warm }

:root {
  --font-sans: "Iowan Old Style", "Palatino Linotype", Palatino, "Book Antiqua", Georgia, "Liberation Serif", serif;
  --font-heading: var(--font-sans);
  --font-size: 1rem;
  --radius: 8px;

  --parchment: light-dark(#efe3c8, #191513);
  --vellum: light-dark(#fcf6e6, #262019);
  --rule: light-dark(#d8c59b, #4a3f2e);
  --ink: light-dark(#2e2317, #f0e6d0);
  --faded-ink: light-dark(#6b5a41, #b9aa8c);
  --rubric: light-dark(#8e2233, #f0a0a4);
  --gold: #e8b93f;
  --gold-wash: light-dark(#f8e5ac, #4d3d17);
  --good: light-dark(#2b6b3a, #8fd19e);
  --bad: light-dark(#b3261e, #ff9c93);
  --bad-wash: light-dark(#fbe3dc, #43211d);
  --shade: light-dark(#cfd8e6, #2c3a57);
  --night: #182444;
}

@media (min-width: 1700px) and (min-height: 900px) {
  html { font-size: 115% }
}

html, body {
  background: var(--parchment);
  color: var(--ink);
}

.panel {
  min-width: 0;
  padding: 0.75rem clamp(0.75rem, 2vw, 1rem) 1rem;
  border: 1px solid var(--rule);
  border-radius: 10px;
  background: var(--vellum);
  box-shadow: 0 1px 2px #3a280e1a, 0 6px 18px -10px #3a280e55;
}

.panel h2 {
  margin: 0;
  color: var(--rubric);
  font-size: 1.15rem;
  font-variant: small-caps;
  letter-spacing: 0.03em;
}

.panel-head {
  display: flex;
  flex-wrap: wrap;
  align-items: baseline;
  gap: 0 0.75rem;
  margin-bottom: 0.5rem;
}

.panel-head p {
  margin: 0;
  color: var(--faded-ink);
  font-size: 0.9rem;
  font-style: italic;
}

/* Each royal has a color, which follows them round the page. */
.robe-0 { --robe: #b8323f }
.robe-1 { --robe: #2f6fb8 }
.robe-2 { --robe: #37853f }
.robe-3 { --robe: #7d4bb0 }
.robe-4 { --robe: #d0691a }
.robe-5 { --robe: #16858a }
.robe-6 { --robe: #c2458f }
.robe-7 { --robe: #85821c }
.robe-8 { --robe: #7d5236 }
.robe-9 { --robe: #56657a }
.robe-10 { --robe: #4a44b8 }

@media (prefers-reduced-motion: reduce) {
  *, ::before, ::after { animation: none !important; transition: none !important }
}
