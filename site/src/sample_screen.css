.back { display: flex; align-items: center; gap: 0.4rem; width: fit-content; text-decoration: none }
header { --swatch-size: 3.75rem }
hgroup { flex: 1; margin-inline-start: 0.5rem }
