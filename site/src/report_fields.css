h2 { display: flex; align-items: center; gap: .6rem }
.step { display: grid; place-content: center; width: 1.7rem; height: 1.7rem; border-radius: 50%; font-size: .9rem; background: var(--primary); color: var(--primary-foreground) }

.pair { display: grid; grid-template-columns: repeat(auto-fit, minmax(min(17rem, 100%), 1fr)); gap: 1rem 1.5rem; align-items: start }
.numbering { display: grid; grid-template-columns: repeat(auto-fit, minmax(min(11rem, 100%), 1fr)); gap: 1rem 1.5rem; align-items: start }
fieldset { min-width: 0; max-width: none; width: 100%; margin: 0; padding: 0; border: 0 }

.choice { display: flex; align-items: center; gap: .9rem; padding: .75rem 1rem; border: 1px solid var(--border); border-radius: var(--radius); cursor: pointer }
.choice:has(:checked) { border-color: var(--primary); box-shadow: 0 0 0 1px var(--primary) }
.choice span { display: grid }

.side { display: grid; grid-template-columns: 1fr 1fr; direction: ltr }
.mark { display: grid; gap: .5rem; align-content: start; min-width: 0 }
.mark > :not(.preview) { width: auto; min-width: 0; margin-inline: .25rem }
.mark input:not([type=checkbox]) { width: 100% }
.preview { width: 62%; margin-bottom: .4rem; box-shadow: 0 0 0 1px #c9c4b8, 0 .15em .3em #0002 }
.mark:first-child .preview { justify-self: end }
.mark:last-child .preview { position: relative }
.mark:last-child .preview::after { content: ""; position: absolute; inset: 0; border-left: 1px dashed #c9c4b8 }
