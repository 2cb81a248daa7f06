.welcome {
  display: grid;
  grid-template-columns: repeat(auto-fit, minmax(min(22rem, 100%), 1fr));
  place-content: center;
  align-items: center;
  gap: 2rem 4rem;
  max-width: 62rem;
  min-height: 100dvh;
  margin-inline: auto;
  padding: 1.5rem;
}

h1 { font-size: clamp(2rem, 5vw, 3.25rem); line-height: 1.1 }
p { font-size: 1.0625rem }

.band { display: flex; align-items: center; gap: 0.35rem }
.band hr { width: 2px; height: 8rem; margin: 0 0.35rem; border: 0; background: var(--fail) }

.band span {
  flex: 1;
  height: 6rem;
  background-image: var(--twill);
  mask: var(--pinked-edge);
}
