.cloth { --gap: 0.85rem; overflow-wrap: anywhere }
.heading { --swatch-size: 3.25rem; display: flex; align-items: center; gap: 0.9rem }
.alert p { margin: 0.25rem 0 0 }
.marks { display: grid; grid-template-columns: 1fr 1fr; gap: 0.5rem }
.marks button { min-height: 2.75rem }
.marks[aria-busy=true] { opacity: 0.6 }
.mark-passed { --mark: var(--pass) }
.mark-failed { --mark: var(--fail) }
.marks [aria-pressed=true] { border-color: var(--mark); background: var(--mark); color: var(--background) }

/* This is as high before a verdict as after, so that the cards below don't move. */
.after { display: flex; align-items: center; height: 1.5rem; font-size: 0.875rem }

/* For the same reason, a notice keeps its room once it has been answered. */
.answered { visibility: hidden }
