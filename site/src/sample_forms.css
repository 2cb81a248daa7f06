/* The browser marks a required field that code has emptied, unless its whole form is reset. That's
   no mistake here. A field that stops a press says aria-invalid, and is still marked. */
.partly-cleared :global(input:user-invalid:not([aria-invalid="true"])) { --ring: inherit; border-color: var(--input) }
.partly-cleared :global(input:user-invalid:not([aria-invalid="true"]):focus) { border-color: var(--ring) }
