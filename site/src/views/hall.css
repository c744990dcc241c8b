.hall {
  border: 1px solid #0c1430;
  outline: 1px solid #d9b45a88;
  outline-offset: -6px;
  color: var(--ink);
  background:
    radial-gradient(ellipse at 50% 30%, #ffffff14, transparent 70%),
    repeating-linear-gradient(60deg, #ffffff08 0 1px, transparent 1px 26px),
    repeating-linear-gradient(-60deg, #ffffff08 0 1px, transparent 1px 26px),
    var(--night);
}

.hall h2 { color: var(--gold); font-size: 1.35rem; text-align: center }
p { margin: 0; color: #b9c3dd; font-size: 0.85rem; font-style: italic; line-height: 1.1; text-align: center }
