.back { display: flex; align-items: center; gap: 0.4rem; width: fit-content; text-decoration: none; overflow-wrap: anywhere }
header { --swatch-size: 3.75rem }
hgroup { flex: 1 1 12rem; margin-inline-start: 0.5rem }
