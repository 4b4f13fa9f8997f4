@import "stet/look";

/* Indigo ink on warm paper. */
@palette { color: #2b4590; gray: warm }

.sign-in { width: 100%; max-width: 24rem; margin-inline: auto }
.sign-in button { width: 100% }
.signed-out { visibility: hidden }
.sign-in-again { width: 26rem; border: 0; background: none; box-shadow: none }
.sign-in-again[open] { display: grid; gap: 1rem }
.sign-in-again > .row { order: -1 }
.sign-in-again::backdrop { background: var(--background) }
fieldset[name=code] { display: contents }

/* A name, an address or a model may be one long word. */
hgroup, .card, .wrap { overflow-wrap: anywhere }
hgroup { min-width: 0 }
.account-link { max-width: min(16rem, 30vw); overflow: hidden; text-overflow: ellipsis; white-space: nowrap }

.report-form { width: 100%; max-width: 50rem; margin-inline: auto }

/* The notice on a form that has come back. `drafts.Autosave` gives it this class. */
.report-form .draft { display: flex; flex-wrap: wrap; align-items: baseline; gap: .5rem 1rem; color: var(--muted-foreground) }

/* Cards that are laid out side by side, as many as fit. */
.tiles { display: grid; grid-template-columns: repeat(auto-fill, minmax(min(19rem, 100%), 1fr)); gap: 1rem; margin: 0; padding: 0; list-style: none }
.case-tile { position: relative }
.case-tile:hover { border-color: var(--primary) }
.case-title { font-weight: 600; color: inherit; text-decoration: none }
.case-title::after { content: ""; position: absolute; inset: 0 }

/* A case */
.case-columns { display: grid; grid-template-columns: minmax(0, 1fr); gap: 1.25rem; align-items: start }
@media (min-width: 62rem) { .case-columns { grid-template-columns: minmax(0, 1fr) 24rem } }
.card-header { display: flex; flex-wrap: wrap; justify-content: space-between; align-items: start; gap: .5rem 1rem }
.compared { display: grid; grid-template-columns: repeat(auto-fit, minmax(min(16rem, 100%), 1fr)); gap: 1rem 2.5rem }
.compared h3 { margin-bottom: .5rem; font-size: .85rem }

/* Histories and notes */
.timeline { display: grid; gap: .9rem; margin: 0; padding: 0; list-style: none }
.timeline > li { display: grid; grid-template-columns: 2rem minmax(0, 1fr); gap: .65rem; align-items: start }
.milestone { color: var(--muted-foreground) }
.milestone::before { content: ""; width: .5rem; height: .5rem; margin: .4rem auto 0; border-radius: 50%; background: var(--input) }
.byline { display: flex; flex-wrap: wrap; align-items: baseline; gap: .1rem .5rem }
.byline time { font-size: .75rem; color: var(--muted-foreground) }
.said { white-space: pre-wrap }
.detail { font-size: .8rem }

/* Diagnoses */
.eyebrow { font-size: .75rem; font-weight: 600; letter-spacing: .03em; text-transform: uppercase; color: var(--muted-foreground) }
.card.unsent-diagnosis { border: 2px dashed var(--primary); outline: 0 }
.withdrawn { border: 2px dashed var(--warning) }
.notes, .findings { background: light-dark(#fdf6df, #2b2512); border-color: light-dark(#ecd998, #5a4c1c) }
.notes h2, .findings h2 { display: flex; align-items: center; gap: .4rem }
.findings ol { display: grid; grid-template-columns: minmax(0, 1fr); gap: .9rem; margin: 0; padding: 0; list-style: none }
.findings li + li { padding-top: .9rem; border-top: 1px solid light-dark(#ecd998, #5a4c1c) }

/* The desk */
.desk-search { flex: 0 1 22rem; display: grid }
.desk-search > * { width: 100%; max-width: none }
.badges { display: inline-flex; flex-wrap: wrap; gap: .3rem }

/* The simulator */
.controls { display: grid; grid-template-columns: repeat(auto-fit, minmax(max(9rem, 22%), 1fr)); gap: 1rem }
.pile { gap: 1.25rem 2.5rem }
.pile .eyebrow { margin-bottom: .4rem }
