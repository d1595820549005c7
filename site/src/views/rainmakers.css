.gauge { display: inline-flex; gap: 0.4rem; align-items: center }
.gauge i { height: 0.55rem; border-radius: 99px }
.gauge span { min-width: 2ch }

@media (width < 40rem) {
  .gauge i { display: none }
  button { min-height: 2.5rem }
}
