.customer { --gap: 0.75rem; position: relative; overflow-wrap: anywhere }
.customer:hover { border-color: var(--ring) }

/* The name's link covers the whole card. */
.customer a { color: inherit; text-decoration: none }
.customer a::after { content: ""; position: absolute; inset: 0 }

strong { font-size: 1.75rem; letter-spacing: -0.02em }

.bar { display: flex; height: 0.6rem; border-radius: 2px; background: var(--secondary) }
.bar.decided { background: color-mix(in srgb, var(--fail) 22%, transparent) }
.bar span { border-radius: 2px 0 0 2px; background: var(--pass); box-shadow: 2px 0 var(--card) }
