div { padding: 0.6rem 0.8rem; cursor: auto }
h3 { margin: 0; color: var(--bad); font-size: 1.1rem }
p { margin: 0; color: var(--ink); font-size: 1rem; line-height: 1.3 }
