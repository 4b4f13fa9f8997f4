.answer { border-top: 4px solid var(--success) }
.headline { font-size: 1.3rem }
.settings { display: grid; grid-template-columns: repeat(auto-fit, minmax(min(12rem, 100%), 1fr)); gap: .75rem; margin: 0; padding: 0; list-style: none }
.settings li { display: grid; gap: .15rem; align-content: start; padding: .75rem .9rem; border: 1px solid var(--border); border-radius: var(--radius); color: var(--muted-foreground) }
.settings b { font-size: 1.1rem }
.settings .changed { border-color: var(--primary); background: var(--primary); color: var(--primary-foreground) }
.instruction { display: flex; align-items: center; gap: .35rem; font-size: .8rem }
blockquote { margin: 0 }
