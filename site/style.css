@import "stet/look";

/* The frame is quiet, so that color can stand for the departments. */
@palette { color: #3d4fb5; gray: cool; buttons: ink }

:root { --radius: 0.625rem }

.logo { width: 1.5rem; height: 1.5rem }
.top { align-items: start }
.field { display: grid; gap: 0.375rem }
.named { display: inline-flex; align-items: center; gap: 0.5rem }

.prose { white-space: pre-wrap; overflow-wrap: anywhere }
h1 { overflow-wrap: anywhere }

.with-aside { display: grid; grid-template-columns: minmax(0, 1fr); gap: 1.5rem 2rem; align-items: start }
.with-aside > .stack { gap: 1.5rem }
@media (width > 60rem) { .with-aside { grid-template-columns: minmax(0, 1fr) 21rem } }

/* Departments */
.tint-1 { --tint: #4f6bed }
.tint-2 { --tint: #e8833a }
.tint-3 { --tint: #1a9e8f }
.tint-4 { --tint: #d6538d }
.tint-5 { --tint: #9061d9 }
.tint-6 { --tint: #c9a116 }
.tint-7 { --tint: #33a5dc }
.tint-8 { --tint: #6ba539 }
.tint-9 { --tint: #d9534a }
.tint-0 { --tint: #8a7666 }
.department { display: inline-flex; align-items: center; gap: 0.45em; color: var(--foreground) }
.department::before { content: ""; flex: none; width: 0.7em; height: 0.7em; border-radius: 0.22em; background: var(--tint) }
a:has(> .department):not(:hover) { text-decoration: none }

/* Requests */
.title { font-weight: 550; color: var(--foreground); text-decoration: none; overflow-wrap: anywhere }
a.title:hover { text-decoration: underline }
.sealed { display: inline-flex; align-items: center; gap: 0.4em; font-weight: 400; color: var(--muted-foreground) }
.sealed svg { width: 0.9em; height: 0.9em }
.facts { display: grid; gap: 0.75rem }
.facts > div { display: flex; justify-content: space-between; align-items: baseline; gap: 1rem }
.facts dt { color: var(--muted-foreground); font-weight: 400 }
.facts dd { margin: 0; text-align: end }
.grow { flex: 1 1 0; min-width: 0 }
.meta { display: flex; flex-wrap: wrap; align-items: center; gap: 0.125rem 0.875rem; margin: 0.125rem 0 0; font-size: 0.875em; color: var(--muted-foreground) }

/* An analyst's work */
.inline-form { display: flex; flex-wrap: wrap; align-items: start; gap: 0.5rem }
.inline-form > div { flex: 1 1 6rem; width: 6rem }
.inline-form .form-error { flex-basis: 100% }
.unsized > li { flex-wrap: wrap; align-items: start }
.unsized .grow { flex-basis: 20rem }
.unsized .prose { margin-top: 0.25rem; max-width: 44rem }

/* Signing in */
.sign-in { width: 100%; max-width: 24rem; margin-inline: auto }
.signed-out { visibility: hidden }
.sign-in-again { width: 26rem; border: 0; background: none; box-shadow: none }
.sign-in-again[open] { display: grid; gap: 1rem }
.sign-in-again > .row { order: -1 }
.sign-in-again::backdrop { background: var(--background) }
