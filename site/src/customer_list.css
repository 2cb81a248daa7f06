.customer { --gap: 0.75rem; position: relative; overflow-wrap: anywhere }
.customer:hover { border-color: var(--ring) }

/* The name's link covers the whole card. */
.customer a { color: inherit; text-decoration: none }
.customer a::after { content: ""; position: absolute; inset: 0 }

strong { font-size: 1.75rem; letter-spacing: -0.02em }

.bar, .ticks { display: flex; margin-inline: 0.75rem }
.bar { height: 0.6rem; background: color-mix(in srgb, var(--fail) 22%, transparent) }
.bar span { background: var(--twill) var(--pass); box-shadow: 2px 0 var(--card) }

/* A label takes no width, so that it's centered on its place along the bar. */
.ticks { justify-content: space-between; margin-top: 0.25rem; font-size: 0.6875rem }
.ticks span { display: flex; justify-content: center; width: 0; white-space: nowrap }
