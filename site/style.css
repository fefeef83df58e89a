@import "stet/look";

/* The frame is quiet, so that color can stand for the departments. */
@palette { color: #3d4fb5; gray: cool; buttons: ink }

:root { --radius: 0.625rem }

main.flow > :is(.with-aside, .planning) { margin-top: 2rem }
nav .badge { color: var(--primary-text); background: color-mix(in oklab, var(--primary-text) 14%, var(--card)) }
.logo { width: 1.5rem; height: 1.5rem }
.top { align-items: start }
.field { display: grid; gap: 0.375rem }
.named { display: inline-flex; align-items: center; gap: 0.5rem }

.prose { max-width: none; white-space: pre-wrap; overflow-wrap: anywhere }
h1 { overflow-wrap: anywhere }

.with-aside { display: grid; grid-template-columns: minmax(0, 1fr); gap: 1.5rem 2rem; align-items: start }
.with-aside > .stack { gap: 1.5rem }
@media (width > 60rem) { .with-aside { grid-template-columns: minmax(0, 1fr) 21rem } }

/* Departments */
.tint-1 { --tint: #4f6bed }
.tint-2 { --tint: #dd7425 }
.tint-3 { --tint: #1a9e8f }
.tint-4 { --tint: #d6538d }
.tint-5 { --tint: #9061d9 }
.tint-6 { --tint: #b08a0a }
.tint-7 { --tint: #1f96cf }
.tint-8 { --tint: #5f9a2d }
.tint-9 { --tint: #d9534a }
.tint-0 { --tint: #8a7666 }
.department { display: inline-flex; align-items: center; gap: 0.45em; color: var(--foreground) }
.department::before { content: ""; flex: none; width: 0.7em; height: 0.7em; border-radius: 0.22em; background: var(--tint) }
a:has(> .department):not(:hover) { text-decoration: none }

/* Requests */
.title { font-weight: 550; color: var(--foreground); text-decoration: none; overflow-wrap: anywhere }
a.title:hover { text-decoration: underline }
/* A title that runs right to left mustn't reorder the words around its link. */
.mention { unicode-bidi: isolate; white-space: normal }
/* A page can have 80,000 links, so a text that has very many is laid out only when it's in view. */
.prose:has(> .mention:nth-of-type(100)) { content-visibility: auto; contain-intrinsic-block-size: auto 100vh }
.sealed { display: inline-flex; align-items: center; gap: 0.4em; font-weight: 400; color: var(--muted-foreground) }
.sealed svg { width: 0.9em; height: 0.9em }
.facts { display: grid; gap: 0.75rem }
.facts > div { display: flex; justify-content: space-between; align-items: baseline; gap: 1rem }
.facts dt { color: var(--muted-foreground); font-weight: 400 }
.facts dd { margin: 0; text-align: end }
.grow { flex: 1 1 0; min-width: 0 }
.meta { display: flex; flex-wrap: wrap; align-items: center; gap: 0.125rem 0.875rem; margin: 0.125rem 0 0; font-size: 0.875em; color: var(--muted-foreground) }

/* The queue */
aside h2, .planning h2 { font-size: 1rem }
.eyebrow { margin: 0; font-size: 0.75rem; font-weight: 650; letter-spacing: 0.08em; text-transform: uppercase; color: var(--muted-foreground) }
.next-job {
  display: flex; flex-wrap: wrap; align-items: center; gap: 0.875rem 1.5rem;
  border-color: color-mix(in oklab, var(--tint) 45%, var(--card));
  background: color-mix(in oklab, var(--tint) 9%, var(--card));
}
.next-job .grow { flex-basis: 16rem }
.next-job h2 { margin: 0.25rem 0; font-size: 1.4rem }
.estimate-again { flex-basis: 100%; min-width: 0 }
.estimate-again .inline-form { max-width: 20rem }
.reason { max-width: none; flex-basis: 100%; margin: 0; padding-top: 0.75rem; border-top: 1px solid color-mix(in oklab, var(--tint) 25%, var(--card)) }
.position {
  flex: none; display: inline-grid; place-items: center; min-width: 1.75rem; height: 1.75rem;
  border-radius: 0.45rem; font-size: 0.8125rem; font-weight: 650; font-variant-numeric: tabular-nums;
  background: color-mix(in oklab, var(--tint) 25%, var(--card));
}
tr:has(.own) { --row-background: var(--muted) }

/* A department's list */
.ranked { display: grid; gap: 0.5rem; margin: 0; padding: 0; list-style: none }
.ranked > li { display: flex; align-items: center; gap: 0.5rem; padding: 0.75rem; border: 1px solid var(--border); border-radius: var(--radius); background: var(--card) }
.waiting-row { position: relative; flex: 1; min-width: 0; display: flex; flex-wrap: wrap; align-items: center; gap: 0.375rem 1rem; padding-inline-start: 2rem }
.rank { position: absolute; inset-inline-start: 0.25rem; font-size: 1.125rem; font-weight: 650; color: var(--muted-foreground) }
.waiting-row .grow { flex-basis: 14rem }
.badge.place { color: var(--foreground); background: color-mix(in oklab, var(--tint) 22%, var(--card)) }

/* Drawings */
.ribbon { margin: 0 }
.ribbon > div { display: flex; gap: 2px; height: 2.5rem; border-radius: var(--radius); overflow: hidden }
.ribbon figcaption { margin-top: 0.5rem; font-size: 0.875em; color: var(--muted-foreground) }
.strand { container-type: inline-size; flex-basis: 0; min-width: 5px; display: grid; place-items: center; font-size: 0.8125rem; color: white; background: var(--tint) }
.strand.faint { color: var(--muted-foreground); background: color-mix(in oklab, var(--tint) 22%, var(--card)) }
@container (width < 1rem) { .strand b { opacity: 0 } }
.usage-row { display: flex; flex-wrap: wrap; align-items: baseline; gap: 0.25rem 0.5rem }
.usage-row b { margin-inline-start: auto; font-weight: 600 }
.bar { display: flex; flex-basis: 100%; height: 0.5rem; border-radius: 1rem; overflow: hidden; background: var(--muted) }
.solid { background: var(--tint) }
.striped { background: repeating-linear-gradient(135deg, var(--tint) 0 2px, color-mix(in oklab, var(--tint) 25%, var(--card)) 2px 5px) }
.split-gauge { display: flex; flex-wrap: wrap; align-items: center; gap: 0.25rem 0.75rem; font-variant-numeric: tabular-nums }
.split-gauge .bar { position: relative; flex: none; width: 9rem; overflow: visible }
.split-gauge .solid { border-radius: 1rem }
.split-gauge i { position: absolute; inset-block: -0.25rem; width: 2px; background: var(--foreground) }
.legend { --tint: var(--muted-foreground) }
.legend i { display: inline-block; width: 0.9rem; height: 0.5rem; margin-inline-end: 0.35rem; border-radius: 2px }

/* An analyst's work */
.my-job h2 { font-size: 1.125rem }
.my-job .bar { flex-basis: auto }
.spread { justify-content: space-between; align-items: start }
.inline-form { display: flex; flex-wrap: wrap; align-items: start; gap: 0.5rem }
.inline-form > div { flex: 1 1 6rem; width: 6rem }
.inline-form .form-error { flex-basis: 100% }
.unsized > li { padding-block: 1rem; flex-wrap: wrap; align-items: start }
.unsized .inline-form, .my-job .inline-form { flex: 0 1 15rem }
.unsized .grow { flex-basis: 20rem }
.unsized .prose { margin-top: 0.25rem; max-width: 44rem }

/* Holds */
.holds h2, .held-jobs > h2 { font-size: 1.125rem }
.hold { display: grid; grid-template-columns: minmax(0, 1fr); gap: 0.375rem }
.hold + .hold { padding-top: 1rem; border-top: 1px solid var(--border) }
.hold form { margin-top: 0.375rem; gap: 0.5rem }
.hold textarea { min-height: 2.5rem }
.gone .question { color: var(--muted-foreground) }

/* History */
.timeline { display: grid; gap: 1rem; margin: 0; padding: 0; list-style: none }
.timeline > li { display: flex; align-items: start; gap: 0.75rem }
.timeline .meta { min-height: 1.75rem }
.timeline .deed { font-size: 1.1em; color: var(--foreground) }
.note { width: fit-content; margin: 0.25rem 0 0; padding: 0.625rem 0.875rem; border-radius: var(--radius); background: var(--muted) }
.excerpt { margin: 0.125rem 0 0; font-size: 0.875em; overflow: hidden; overflow-wrap: anywhere; display: -webkit-box; -webkit-box-orient: vertical; -webkit-line-clamp: 2 }

/* Signing in */
.welcome { display: grid; grid-template-columns: repeat(auto-fit, minmax(min(100%, 22rem), 1fr)); place-content: center; align-items: center; gap: 2rem 4rem; max-width: 62rem; min-height: 100dvh; margin-inline: auto; padding: 1.5rem }
.welcome h1 { font-size: clamp(1.75rem, 4vw, 2.5rem); line-height: 1.15 }
.welcome > .stack > p { font-size: 1.125rem }
.sign-in { width: 100%; max-width: 24rem; margin-inline: auto }
.signed-out { visibility: hidden }
.sign-in-again { width: 26rem; border: 0; background: none; box-shadow: none }
.sign-in-again[open] { display: grid; gap: 1rem }
.sign-in-again > .row { order: -1 }
.sign-in-again::backdrop { background: var(--background) }
