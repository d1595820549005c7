.paste { width: min(40rem, 100vw - 1.5rem); max-width: none }
form { max-width: none; overflow-wrap: anywhere }

textarea {
  width: 100%;
  height: 12rem;
  field-sizing: fixed;
  font-family: ui-monospace, monospace;
  white-space: pre;
}

ul { max-height: 8rem; overflow: auto; font-size: 0.8rem }

/* On a phone, the warning has to be in sight, and the buttons stay in reach of an open list. */
@media (width < 40rem) {
  .paste { padding: 1rem 1rem 0; scroll-padding-bottom: 7rem }
  form { gap: 0.5rem }
  textarea { height: 6.5rem }
  details { border: 0 }
  summary { padding-block: 0.5rem }
  footer { position: sticky; bottom: 0; margin: 0; padding-block: 0.75rem; background: var(--popover) }
}
