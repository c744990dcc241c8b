/* A red remark, reign or place is a button. */
.objected { display: grid; align-items: stretch; justify-content: stretch; width: auto; height: auto; min-height: 0; padding: 0; border-radius: 6px; font: inherit; cursor: pointer }

/* This is the box that it opens, which the popover draws. */
:global(.objection) { --popover-width: 21rem }
:global(.objection:not(:has(p))) { --popover-width: max-content }
:global(.objection > *) { padding: 0; border: 1px solid var(--bad); background: var(--vellum) }

div { padding: 0.6rem 0.8rem; cursor: auto }
h3 { margin: 0; color: var(--bad); font-size: 1.1rem }
p { margin: 0; color: var(--ink); font-size: 1rem; line-height: 1.3 }
