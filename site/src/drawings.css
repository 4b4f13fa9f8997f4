/* Paper is white and ink is dark, in dark mode too. Left and right are physical here. */
.sheet { display: grid; grid-template-columns: 1fr 1fr; gap: 1em; max-width: 26em; direction: ltr }
figure { margin: 0; min-width: 0 }
figcaption { margin-top: .35rem; text-align: center; font-size: .75rem; color: var(--muted-foreground) }

.paper { display: grid; grid-template-columns: 1fr 1fr; box-shadow: 0 0 0 1px #c9c4b8, 0 .15em .4em #0002 }
.paper > .page + .page { border-left: 1px dashed #c9c4b8 }

.page { container-type: inline-size; position: relative; aspect-ratio: 1 / 1.35; background: #fffefa; color: #1f2a4d; overflow-wrap: normal }
.page > *, .ink { position: absolute; inset: 0; display: grid; place-content: center }
.flagged { background: #fdeeea; outline: 2px solid #c8401f; outline-offset: -3px }

/* A heading at the top and lines at the foot make it plain which way up a page is. */
.ink {
  inset: 10% 14%;
  background:
    linear-gradient(currentColor 0 0) top left / 55% 6% no-repeat,
    linear-gradient(#c5c9d8 0 0) left 0 top 88% / 100% 3% no-repeat,
    linear-gradient(#c5c9d8 0 0) bottom left / 70% 3% no-repeat;
}
.ink b { font-size: 32cqw; line-height: 1; letter-spacing: -.03em; border-bottom: .07em solid }
.words { width: min-content; justify-self: center; font-size: max(.7rem, 18cqw); line-height: 1.1; font-weight: 600; text-align: center; white-space: normal }
.upside-down { rotate: 180deg; color: #a4480b }

/* An upside-down 6 looks like a 9, so the number is repeated upright. */
.upright::after { content: "↻" attr(data-number) / "" }
.upright { position: absolute; left: 7%; bottom: 3%; font-size: max(.62rem, 14cqw); line-height: 1.2; font-weight: 600; color: #1f2a4d; background: #fffefa; padding-right: .15em }

i { font-style: normal; color: #716c60 }
.blank { font-size: max(.6rem, 16cqw) }
.unknown { font-size: 32cqw; background: repeating-linear-gradient(135deg, #0000 0 5px, #ece8dd 5px 7px) }

.reading { display: flex; flex-wrap: wrap; align-items: center; gap: .4em; direction: ltr }
.reading > .page { width: 3.4em; box-shadow: 0 0 0 1px #c9c4b8 }

.thumbnail { display: flex; gap: 1px; margin-block: .3rem; direction: ltr }
.thumbnail > .page { flex: none; width: 2.8rem; aspect-ratio: 1 / .9; box-shadow: 0 0 0 1px #c9c4b8 }
.thumbnail > .page:nth-child(3) { margin-left: .4rem }
.thumbnail .ink { background: none }
.thumbnail .words { font-weight: 500 }
.thumbnail b { font-size: .8rem }
.thumbnail .turned .ink { bottom: 45% }
.thumbnail .upright { left: 50%; translate: -50%; padding: 0; font-size: .75rem; white-space: nowrap }

/* On the narrowest phones, the back goes under the front. */
@media (max-width: 22rem) {
  .thumbnail { flex-wrap: wrap; max-width: 6rem }
  .thumbnail > .page:nth-child(3) { margin-left: 0 }
}

.cover {
  flex: none; width: 2.4em; height: 3.2em; border: 1px solid #c9c4b8; border-left: .4em solid var(--primary);
  background: repeating-linear-gradient(#b4bad0 0 2px, #0000 2px 7px) center / 60% 60% no-repeat #fffefa;
}
.cover.bound-right {
  border: 1px solid #c9c4b8; border-right: .4em solid var(--primary);
  background-image: repeating-linear-gradient(to left, #b4bad0 0 2px, #0000 2px 6px);
}
