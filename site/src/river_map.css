.map-frame { border: 1px solid var(--border); border-radius: calc(var(--radius) * 1.5); background: var(--land); overflow: hidden }
.sketch { padding: 0.5rem; border-radius: var(--radius); background: var(--land) }
.sketch svg { max-height: var(--sketch-height, 6rem) }
.map { position: relative; width: calc(var(--columns) * 9rem); max-width: 100%; margin-inline: auto; container-type: inline-size }
svg { display: block; width: 100% }
.map > svg { position: absolute; height: 100% }

/* The zoom buttons go here, clear of the names. */
.map.wide { border-block-end: 3rem solid transparent }

/* A name has 60 hundredths of its row, and the rest shows water. If one needs more, every row grows,
   and the water is stretched to match. The 40 at the ends are the margins in Canvas. */
ul {
  display: grid;
  grid-template: 28fr repeat(var(--rows), [name] 60fr 40fr) 12fr / 100%;
  align-items: center;
  margin: 0;
  padding: 0;
  list-style: none;
}

[data-tone] { --water: var(--river); --ink: var(--foreground) }
[data-tone=open] { --ink: var(--primary-text) }
[data-tone=closed] { --water: var(--closed); --ink: var(--destructive) }
[data-tone=faint] { --water: var(--far-water); --ink: var(--muted-foreground) }
[data-tone=chosen] { --water: var(--primary); --ink: var(--primary-text) }

path { fill: none; stroke: var(--water); stroke-linecap: round; transition: stroke 0.25s }
.current { stroke: #fff; stroke-width: 2.2; stroke-dasharray: 0.1 7.9; opacity: 0.45 }
[data-tone=closed] .current, [data-tone=faint] .current { display: none }

/* The water runs only for a few seconds, to spare a phone's battery. */
@media (prefers-reduced-motion: no-preference) {
  [data-tone=open] .current { animation: flow 1.6s linear 3 }
}

@keyframes flow { to { stroke-dashoffset: -16 } }

li {
  position: relative;
  grid-area: name var(--row) / 1;
  display: flex;
  justify-content: center;
  width: calc(96cqw * var(--room) / var(--columns));
  translate: -50%;
  font-size: min(0.8125rem, 13.5cqw / var(--columns));
}

.name {
  display: block;
  width: auto;
  height: auto;
  max-width: 100%;
  min-height: 0;
  padding: 0.3em 0.55em;
  border: 1.5px solid var(--water);
  border-radius: 0.9em;
  background: var(--card);
  color: var(--ink);
  font-size: inherit;
  font-weight: 600;
  line-height: 1.15;
  text-align: center;
  text-wrap: balance;
  white-space: normal;
  overflow-wrap: anywhere;
}

.name :global(svg) { display: inline-block; width: 1.1em; height: 1.1em; margin-inline-end: 0.3em; vertical-align: top }
[data-tone=faint] .name { background: var(--land); font-weight: 400 }
button.name:hover { background: var(--selected) }
