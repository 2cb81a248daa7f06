.scope { --gap: 1rem 2rem; align-items: end }
.scope > label { width: 10rem }
