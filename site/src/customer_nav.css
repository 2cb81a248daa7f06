nav { display: flex; gap: 1.5rem; border-bottom: 1px solid var(--border) }

a {
  margin-bottom: -1px;
  padding: 0.6rem 0;
  border-bottom: 2px solid transparent;
  color: var(--muted-foreground);
  font-weight: 500;
  text-decoration: none;
}

a:hover, a[aria-current] { color: var(--foreground) }
a[aria-current] { border-color: var(--primary) }
