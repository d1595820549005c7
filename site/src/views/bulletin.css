header { display: flex; align-items: center; justify-content: space-between; margin-block: -0.35rem }
.item { color: var(--muted-foreground); font-size: 0.85rem; line-height: 1.4 }
.item b { color: var(--foreground) }
