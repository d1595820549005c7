.paste { width: min(40rem, 100vw - 1.5rem); max-width: none }
form { max-width: none; overflow-wrap: anywhere }

textarea {
  width: 100%;
  height: 12rem;
  field-sizing: fixed;
  font-family: ui-monospace, monospace;
  white-space: pre;
}

ul { max-height: 8rem; overflow: auto; font-size: 0.8rem }
