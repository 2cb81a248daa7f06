/* A scrap of twill, cut along the bottom with pinking shears. */
.swatch {
  --size: var(--swatch-size, 1.25rem);
  display: inline-block;
  flex: none;
  width: var(--size);
  height: var(--size);
  border-radius: 2px 2px 0 0;
  background-image: repeating-linear-gradient(135deg, #fff2 0 1px, #0001 1px 3px);
  mask: conic-gradient(from -45deg at bottom, #000 90deg, #0000 0) 0 0 / 20% 100%;
  print-color-adjust: exact;
}
