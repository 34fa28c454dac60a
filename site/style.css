@import "stet/look";

/* The build works out the page's colors from this one. `stet doc PAGE-PARTS.look` has the other settings, and the classes. */
@palette { color: #1b5a8c }

.sign-in { width: 100%; max-width: 24rem; margin-inline: auto }
.signed-out { visibility: hidden }
.sign-in-again { width: 26rem; border: 0; background: none; box-shadow: none }
.sign-in-again[open] { display: grid; gap: 1rem }
.sign-in-again > .row { order: -1 }
.sign-in-again::backdrop { background: var(--background) }

.me { display: flex; align-items: center; gap: .5rem; color: inherit; text-decoration: none }
.field { display: grid; gap: .25rem }
.choice { display: flex; align-items: center; gap: .6rem; padding: .75rem; border: 1px solid var(--border); border-radius: var(--radius); cursor: pointer }
.choice:has(:checked) { border-color: var(--ink, var(--primary)); background: color-mix(in srgb, var(--ink, var(--primary)) 8%, transparent) }
.prose-rows > li > div { display: grid; gap: .15rem; overflow-wrap: anywhere }
.lead { display: flex; gap: .35rem }
.lead svg { flex: none; margin-top: .2em }
.short-form { max-width: 30rem }

/* Messages float at the foot of the window. From the bottom up, there's the bar, a band for Stet's notices, a band for toasts, and then any dialog. A band takes room only while it has a message, and scrolls if it has to. */
:root { --bar-room: 1rem; --band: max(20dvh, 5rem) }
#notices { bottom: var(--bar-room) }
.toasts { --toasts-inset: auto 1rem calc(var(--bar-room) + var(--notices-room, 0px)) auto }
body:has(#notices:popover-open) { --notices-room: var(--band) }
#notices, .toasts { max-height: calc(var(--band) - .5rem) !important; overflow-y: auto !important }  /* The toasts set their own. */

/* A dialog stays above the bands, and the screen's end can be scrolled clear of them. */
@media screen {
  dialog:has(#notices:popover-open, .toast) { --taken: calc(var(--bar-room) + var(--band)); bottom: var(--taken); max-height: calc(100dvh - var(--taken) - 1rem) }
  dialog:has(#notices:popover-open):has(.toast) { --taken: calc(var(--bar-room) + 2 * var(--band)) }
  body:has(#notices:popover-open, .toast) { padding-bottom: var(--band) }
  body:has(#notices:popover-open):has(.toast) { padding-bottom: calc(2 * var(--band)) }
}

/* Up to this width the nav is a bar along the bottom, 3.5rem high. */
@media screen and (max-width: 48rem) {
  :root { --bar-room: calc(4rem + env(safe-area-inset-bottom)) }
}

/* A form's buttons stay in sight when its dialog has to scroll. */
dialog { scroll-padding-bottom: 5rem }
dialog form > footer { position: sticky; bottom: -1.5rem; margin-block: -.75rem -1.5rem; padding-block: .75rem 1.5rem; background: var(--popover) }

/* Green and red are kept for whether a place is passable, so that "Confirmed" never reads as "safe". */
:root {
  --font-size: 15px;
  --passable: light-dark(#15713c, #62d391);
  --blocked: light-dark(#b4231c, #ff9088);
  --caution: light-dark(#8f5200, #f3ba58);
}
.passable { --ink: var(--passable) }
.blocked { --ink: var(--blocked) }
.trust-confirmed { --ink: var(--primary-text) }
.trust-single_source { --ink: var(--caution) }
.trust-disputed, .unclear { --ink: light-dark(#8333ab, #d9a3f7) }
.trust-stale, .trust-unwitnessed, .unknown, .echo { --ink: var(--muted-foreground) }
.out-of-touch * { --ink: var(--muted-foreground) }

.trust { color: var(--ink); background: color-mix(in srgb, var(--ink) 11%, transparent) }
.condition { display: inline-flex; align-items: center; gap: .35em; color: var(--ink); font-weight: 600; white-space: nowrap }
.condition svg { width: 1.1em; height: 1.1em }
.condition.unknown { font-weight: 500 }
.trend { display: flex; flex-wrap: wrap; align-items: baseline; gap: 0 .5rem }
.evidence { display: grid; gap: .25rem }
.dots { display: flex; flex-wrap: wrap; align-items: center; gap: 3px; max-width: 16rem }
.dots:empty { display: none }
.dot { display: inline-block; width: 11px; height: 11px; border: 1.5px solid var(--ink); border-radius: 50%; background: var(--ink) }
.dot.echo { background: none; opacity: .7 }
