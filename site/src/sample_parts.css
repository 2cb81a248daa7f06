.swatch {
  --size: var(--swatch-size, 1.25rem);
  display: inline-block;
  flex: none;
  width: var(--size);
  height: var(--size);
  border-radius: 2px 2px 0 0;
  background-image: var(--twill);
  mask: var(--pinked-edge);
  print-color-adjust: exact;
}
