.trial { --gap: 0.5rem 1rem; padding: 0.75rem 1rem; border-radius: var(--radius); background: var(--muted) }
.trial label { display: flex; align-items: center; gap: 0.75rem; font-weight: 600 }
.trial input { width: 5rem }

@media print {
  .trial { display: none }
}
