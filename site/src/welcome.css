.welcome { display: grid; grid-template-columns: repeat(auto-fit, minmax(min(20rem, 100%), 1fr)); gap: 2rem 4rem; align-items: center; align-content: center; min-height: 100dvh; max-width: 60rem; margin-inline: auto; padding: 2rem 1rem }
.eyebrow { display: flex; align-items: center; gap: .4rem; color: var(--primary-text) }
h1 { font-size: clamp(2rem, 5vw, 2.75rem); line-height: 1.1 }
.lead { font-size: 1.1rem; color: var(--muted-foreground) }
