.hues { display: grid; grid-template-columns: repeat(6, 1fr); gap: 0.5rem }
.hues label { display: flex; flex-direction: column; align-items: center; gap: 0.25rem; font-size: 0.75rem }

.hues input {
  appearance: none;
  width: 100%;
  height: 1.75rem;
  margin: 0;
  border: 1px solid var(--input);
  border-radius: 0.3rem;
  background-image: none;
}

.hues input::before, .hues input::after { content: none }
.hues input:checked { box-shadow: 0 0 0 2px var(--popover), 0 0 0 4px var(--foreground) }
.hues :global(.field-error) { grid-column: 1 / -1 }
