.forecast { display: grid; grid-template-columns: repeat(12, 1fr); gap: 2px; margin: 0; padding: 0 }

li {
  display: grid;
  justify-items: center;
  gap: 2px;
  margin: 0;
  padding: 0.35rem 0 0.2rem;
  border-radius: 8px;
  font-size: 1.05rem;
  color: #b9d9c2;
}

span { font-size: 0.68rem; white-space: nowrap; color: var(--muted-foreground) }
.sunny { color: var(--sugar) }
.rainy { color: var(--water) }
.heatwave { color: #ff9a6b }
.windy { color: #dcc9a0 }
.frosty { color: #dbe8ff }
.past { opacity: 0.45 }
[aria-current="true"] { background: var(--muted); box-shadow: inset 0 0 0 1px var(--primary) }
[aria-current="true"] span { color: var(--foreground) }

@media (width < 40rem) {
  /* There's only room for the icons, but a screen reader still gets the names. */
  li { position: relative; padding: 0.4rem 0 }
  span { position: absolute; overflow: hidden; width: 1px; clip-path: inset(50%) }
}
