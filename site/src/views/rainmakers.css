.gauge { display: inline-flex; gap: 0.4rem; align-items: center }
.gauge i { height: 0.55rem; border-radius: 99px }
.gauge span { min-width: 2ch }

/* A long name wraps and the columns close up, so that a name and its button are seen together.
   The table's own elements are made by extra/data_table, so they take :global to reach. */
.rainmakers :global(:is(td:first-child, li > div)) { min-width: 0; white-space: normal; overflow-wrap: anywhere }
.rainmakers :global(:is(th, td)) { padding-inline-end: 0 }
.rainmakers :global(:is(th, td):not(:first-child)) { padding-inline-start: 0.6rem }

@media (width < 40rem) {
  .gauge i { display: none }
  button { min-height: 2.5rem }

  .rainmakers :global(table) { font-size: 0.875rem }
  .rainmakers :global(:is(th, td):nth-child(4)) { display: none }
  .rainmakers :global(:is(th, td):not(:first-child)) { width: 1% }

  /* Each sorting arrow goes above its heading, to leave room for the buttons. */
  .rainmakers :global(th button) { flex-direction: column-reverse; align-items: end; gap: 0; font-size: 0.75rem }
  .rainmakers :global(th:first-child button) { align-items: start }
}
