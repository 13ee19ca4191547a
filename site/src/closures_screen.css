.notices { display: grid; grid-template-columns: repeat(auto-fill, minmax(min(28rem, 100%), 1fr)); gap: 1rem; padding: 0 }
.notices > li { display: grid; grid-template-columns: minmax(5rem, 1fr) 3fr; gap: 1rem; align-items: start; padding: 1rem }
.stack { --gap: 0.625rem }
small { color: var(--muted-foreground); white-space: normal }
