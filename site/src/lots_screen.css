.ship { --tone: var(--pass) }
.hold { --tone: var(--fail) }
.superseded { --tone: var(--muted-foreground) }
.ship, .hold { background: color-mix(in srgb, var(--tone) 10%, transparent) }
strong.badge, .answer strong { color: var(--tone) }

.answer { padding: 1rem; border: 2px solid var(--tone); border-radius: var(--radius); text-align: center }
.answer strong { font-size: 3rem; line-height: 1.1 }
