@import "stet/look";

/* Indigo, on neutral grays like those of a viewing booth, so that nothing tints the swatches. */
@palette { color: #3b4a9e; gray: neutral }

:root {
  /* Teal and rust can be told apart by people who can't tell green from red. */
  --pass: light-dark(#0e7478, #5cc4c4);
  --fail: light-dark(#b5481c, #f2946b);

  /* These make a box look like a scrap of cloth that was cut with pinking shears. */
  --twill: repeating-linear-gradient(135deg, #fff2 0 1px, #0001 1px 3px);
  --pinked-edge: conic-gradient(from -45deg at bottom, #000 90deg, #0000 0) 0 0 / 20% 100%;
}

h1 { font-family: "Iowan Old Style", Charter, Georgia, serif; font-size: 2.1rem }
h1, hgroup, dialog :is(h2, p) { overflow-wrap: anywhere }
main > header > input[type=search] { width: min(18rem, 100%) }

/* On a narrow phone, a pile's count goes under its name, and no pile is scrolled out of sight. */
[role=tab] { flex-shrink: 1; height: auto; padding-block: 0.25rem; white-space: normal }

.cards {
  display: grid;
  grid-template-columns: repeat(auto-fill, minmax(min(19rem, 100%), 1fr));
  gap: 1rem;
  padding: 0;
  list-style: none;
}

.sample-name {
  display: inline-flex;
  align-items: center;
  gap: 0.6rem;
  font-weight: 600;
  vertical-align: middle;
}

.sample-name:not(:hover) { color: inherit; text-decoration: none }
.badge.passed { color: var(--pass); background: color-mix(in srgb, var(--pass) 10%, transparent) }
.badge.failed { color: var(--fail); background: color-mix(in srgb, var(--fail) 10%, transparent) }
.field-grid { display: grid; grid-template-columns: 1fr 1fr; gap: 1rem }
.optional-field { display: contents }

.sign-in { width: 100%; max-width: 24rem; margin-inline: auto }
.signed-out { visibility: hidden }
.sign-in-again { width: 26rem; border: 0; background: none; box-shadow: none }
.sign-in-again[open] { display: grid; gap: 1rem }
.sign-in-again > .row { order: -1 }
.sign-in-again::backdrop { background: var(--background) }
