.cutoff { display: flex; flex-wrap: wrap; gap: 0 0.75rem; align-items: center }
.cutoff b { display: inline-block; min-width: 3.4em; color: var(--sunshine) }
.cutoff input { flex: 1; width: 9rem; min-width: 9rem }

.pauses { --bar: #7fc4ff }
.lull { --bar: var(--sunshine) }

.bars {
  display: flex;
  height: 10rem;
  margin-block: 1.4rem;
  border-bottom: 1px solid var(--muted-foreground);
}

.bars div { position: relative; display: flex; flex: 1; align-items: end; padding-inline: 1px }
.bars span { flex: 1; border-radius: 3px 3px 0 0; background: var(--bar) }
.bars .edge { border-right: 2px dashed white }
.bars :is(b, small) { position: absolute; left: 100%; translate: -50%; white-space: nowrap }
.bars b { bottom: 100% }
.bars small { top: calc(100% + 3px) }

.legend { display: flex; gap: 1rem; font-size: 0.8rem }
.legend span::before { content: "● "; color: var(--bar) }
