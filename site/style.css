@import "stet/look";

/* The frame is quiet, so that color can stand for the departments. */
@palette { color: #3d4fb5; gray: cool; buttons: ink }

:root { --radius: 0.625rem }

.logo { width: 1.5rem; height: 1.5rem }
.top { align-items: start }
.field { display: grid; gap: 0.375rem }
.named { display: inline-flex; align-items: center; gap: 0.5rem }

/* Signing in */
.sign-in { width: 100%; max-width: 24rem; margin-inline: auto }
.signed-out { visibility: hidden }
.sign-in-again { width: 26rem; border: 0; background: none; box-shadow: none }
.sign-in-again[open] { display: grid; gap: 1rem }
.sign-in-again > .row { order: -1 }
.sign-in-again::backdrop { background: var(--background) }
