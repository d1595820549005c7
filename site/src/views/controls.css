.controls {
  display: flex;
  flex-wrap: wrap;
  gap: 0.5rem;
  align-items: center;
  padding: 0.6rem 0.75rem;
}

.play { width: 6.2rem }
input { flex: 1; min-width: 6rem }
.segmented { margin-inline-start: auto }

.ticker {
  position: absolute;
  inset: 0.75rem auto auto 0.75rem;
  max-width: calc(100% - 1.5rem);
  padding: 0.3rem 0.75rem;
  overflow: hidden;
  border-radius: 99px;
  background: rgb(11 16 38 / 0.7);
  font-variant-numeric: tabular-nums;
  text-overflow: ellipsis;
  white-space: nowrap;
  pointer-events: none;
}

@media (width < 34rem) {
  input { flex-basis: 100%; order: -1 }
}

.weeks { display: flex; gap: 0.25rem; align-items: center; padding: 0.1rem; pointer-events: auto }
.weeks button { border-radius: 99px }
