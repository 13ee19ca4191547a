.welcome { --sketch-height: 8rem; display: grid; gap: 1.5rem 4rem; align-items: center; max-width: 58rem; margin-inline: auto; padding: 1.5rem 1rem }

@media (min-width: 48rem) {
  .welcome { --sketch-height: 20rem; grid-template-columns: 1fr 24rem; min-height: 100dvh }
  h1 { font-size: 2.75rem }
}
