b {
  color: light-dark(color-mix(in srgb, var(--robe) 80%, black), color-mix(in srgb, var(--robe) 50%, white));
}
