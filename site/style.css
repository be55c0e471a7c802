@import "stet/look";

/* Ink on paper, like a printed almanac. The build works out the page's colors from this one. */
@palette { color: #2f4a8a; gray: warm }

:root { --font-heading: "Iowan Old Style", "Palatino Linotype", Charter, Georgia, serif }

/* The frame */
.brand { font-family: var(--font-heading); font-size: 1.15rem }
.me { flex-wrap: nowrap }
.me > a { display: flex; align-items: center; gap: .5rem; min-width: 0; color: inherit; text-decoration: none }
.me > a > span:last-child { overflow: hidden; text-overflow: ellipsis; white-space: nowrap }
.refused { margin: 15vh 1rem }
.form-card { max-width: 34rem }

/* Signing in */
.porch { display: grid; gap: 1.25rem; max-width: 27rem; margin-inline: auto; padding: 10vh 1rem 2rem }
.porch > hgroup { display: grid; gap: .5rem; justify-items: center; text-align: center }
.porch > hgroup > svg { width: 2.75rem; height: 2.75rem; color: var(--primary-text) }
.porch > p { text-align: center }
.sign-in { width: 100%; margin-inline: auto }
.signed-out { visibility: hidden }
.sign-in-again { width: 26rem; border: 0; background: none; box-shadow: none }
.sign-in-again[open] { display: grid; gap: 1rem }
.sign-in-again > .row { order: -1 }
.sign-in-again::backdrop { background: var(--background) }
fieldset[name=code] { display: contents }

/* A region's screens */
.nav-heading { padding: 1rem .6rem .25rem; color: var(--muted-foreground); font-size: .72rem; font-weight: 600; letter-spacing: .06em; text-transform: uppercase }
.sections { display: flex; gap: 1.5rem; overflow-x: auto; border-bottom: 1px solid var(--border) }
.sections a { padding-block: .5rem; border-bottom: 2px solid transparent; color: var(--muted-foreground); font-weight: 500; text-decoration: none; white-space: nowrap }
.sections a:hover { color: var(--foreground) }
.sections a[aria-current] { border-color: var(--primary); color: var(--foreground) }

/* Each kind of day has one color, in tags, the calendar and the chart alike. */
.is-working_day { --fill: var(--secondary); --ink: var(--foreground) }
.is-weekend { --fill: var(--accent); --ink: var(--foreground) }
.is-holiday { --fill: light-dark(#f9d9d3, #5c2722); --ink: light-dark(#96261a, #ffc4ba) }
.is-bridge_day { --fill: light-dark(#fbe7b0, #524010); --ink: light-dark(#714c00, #f8dc8f) }
.is-school_break { --fill: light-dark(#d8e9f8, #1d3a55); --ink: light-dark(#17507f, #b1d6f7) }
.is-disruption { --fill: light-dark(#e8dcf6, #432d61); --ink: light-dark(#5a2d96, #dcc5fb) }
.tag { display: inline-block; padding: .1em .6em; border-radius: 1em; background: var(--fill); color: var(--ink); font-size: .82rem; font-weight: 550 }
.tags { display: flex; flex-wrap: wrap; gap: .3rem }

/* Entries */
.kinds { --gap: 1.25rem }
.date-fields { display: grid; grid-template-columns: repeat(auto-fit, minmax(10rem, 1fr)); gap: 1rem }
.entry-buttons { --gap: .4rem }
.confirm-entry { border-color: var(--success); background: var(--success-soft); color: var(--success) }
.history { display: grid; gap: 1rem; max-width: 44rem; padding: 0; list-style: none }
.history p { margin: 0 }
.history li { display: flex; align-items: start; gap: .75rem }
.note { margin: .35rem 0 0; padding-inline-start: .75rem; border-inline-start: 2px solid var(--border); white-space: pre-line; overflow-wrap: anywhere }

/* Yearly holidays */
.pattern { display: block; font-weight: 400 }
.pattern-fields { display: flex; flex-wrap: wrap; align-items: start; gap: .75rem }
.pattern-fields:empty { display: none }
.pattern-fields > * { flex: 1 1 7rem; min-width: 0 }
.pattern-fields:has(.roomy) > div { flex-basis: 3.5rem }
.pattern-fields > .roomy { flex-basis: 11.5rem }
.pattern-fields > .field-error { flex-basis: 100%; order: 1 }
@media (width < 28rem) { .pattern-fields > .roomy { flex-basis: 100% } }
.preview > p { margin: 0 0 .35rem; font-weight: 550 }
.yearly-dates { display: grid; gap: .35rem }
.yearly-dates p { margin: 0 }
.yearly-dates ol { display: grid; grid-template-columns: repeat(auto-fill, minmax(7.15rem, 1fr)); gap: .1rem .5rem; margin: 0; padding: .4rem .6rem; border: 1px solid var(--border); border-radius: var(--radius); font-size: .82rem; font-variant-numeric: tabular-nums; list-style: none; white-space: nowrap }
:is(.queue, dialog) .yearly-dates ol { max-height: 5.2rem; overflow-y: auto }

/* Review */
nav .count { margin-inline-start: auto }
.queue { display: grid; gap: .6rem; padding: 0; list-style: none }
.queue > li { display: flex; flex-wrap: wrap; align-items: start; justify-content: space-between; gap: .75rem; padding: .9rem 1.1rem }
.queue > li > div:first-child { display: grid; flex: 1 1 22rem; gap: .2rem }
.queue h2, .queue p { margin: 0 }
.queue .note { margin-block: .3rem }
.queue h2 { font-family: var(--font-heading); font-size: 1.2rem }
.queue h2 a { color: inherit; text-decoration: none }
.queue h2 a:hover { text-decoration: underline }
.queue .tag { font-family: var(--font-sans) }
.hint { display: flex; align-items: start; gap: .4rem; font-size: .9rem }
.hint svg { flex: none; margin-top: .15em }

/* The calendar */
.year-bar h2 { font-family: var(--font-heading); font-size: 1.6rem; font-variant-numeric: lining-nums }
.months { display: grid; grid-template-columns: repeat(auto-fill, minmax(13.5rem, 1fr)); gap: 1.5rem 1.75rem }
.month { display: block; padding: 0; border: 0 }
.month h3 { margin-bottom: .4rem; font-family: var(--font-heading); font-size: 1.1rem }
.weeks { display: grid; grid-template-columns: repeat(7, 1fr); gap: 2px; text-align: center }
.weeks small { color: var(--muted-foreground); font-size: .7rem }
.day { position: relative; display: grid; place-items: center; height: 1.85rem; padding: 0; overflow: hidden; border-radius: 4px; background: var(--fill); color: var(--ink); font-size: .82rem; font-variant-numeric: tabular-nums }
.day.is-working_day { background: light-dark(white, var(--muted)) }
.day.is-holiday, .day.is-bridge_day { font-weight: 700 }
.day.in-break { box-shadow: inset 0 -3px light-dark(#4f97d3, #5fa7e3) }
.day.disrupted::after { content: ""; position: absolute; inset: 0 0 auto auto; border: 5px solid light-dark(#7b43c4, #b98cf5); border-left-color: transparent; border-bottom-color: transparent }
.day.has-waiting::before { content: ""; position: absolute; inset: 0; border: 1.5px dashed var(--muted-foreground); border-radius: inherit }
.day[aria-current] { outline: 2px solid var(--primary); outline-offset: -1px; font-weight: 700 }
button.day:hover { filter: brightness(.94) }
.named-days { margin-top: .5rem; padding: 0; font-size: .82rem; list-style: none }
.named-days li { color: var(--muted-foreground) }
.named-days b { display: inline-block; min-width: 1.2rem; color: var(--ink); text-align: end; margin-inline-end: .2rem }
.legend { display: flex; flex-wrap: wrap; gap: .3rem 1rem; padding: 0; color: var(--muted-foreground); font-size: .82rem; list-style: none }
.legend li { display: flex; align-items: center; gap: .35rem }
.legend i { width: 1.1rem; height: 1.1rem }

/* Comparing */
.question { display: flex; flex-wrap: wrap; align-items: center; gap: 1rem 1.75rem }
.picker { --gap: .3rem; flex-wrap: nowrap }
.picker input { width: 10rem }
.chosen { display: grid; flex: 1 1 16rem; gap: .35rem }
.chosen h2 { margin: 0; font-family: var(--font-heading); font-size: 1.5rem }
.notices { display: grid; gap: .3rem; color: var(--muted-foreground) }
.notices p { margin: 0 }
.notices:empty { display: none }
.answer { display: flex; flex-wrap: wrap; align-items: start; gap: 1.5rem 2rem }
.answer > section { display: grid; gap: .6rem; min-width: 0 }
.answer header { display: flex; flex-wrap: wrap; align-items: center; gap: .25rem; min-height: 2.4rem }
.answer h2 { margin: 0 auto 0 0; font-family: var(--font-heading); font-size: 1.3rem }
.answer > section > * { margin-block: 0 }
.matches, .left-out { flex: 1 1 29rem }
@media (width >= 48rem) { .answer td { height: auto; padding-block: .35rem } }
.left-out td::before { content: none }
.spoiled { color: light-dark(#5a2d96, #dcc5fb); font-weight: 550 }
.coming { --gap: .4rem; flex-basis: 100%; padding-top: .9rem; border-top: 1px solid var(--border) }
.coming .tag { width: auto; padding: .25em .75em }
@media (width < 40rem) { .coming { flex-wrap: nowrap; min-width: 0; overflow-x: auto; padding-bottom: 2px; white-space: nowrap } .coming > * { flex: none } }
.coming .tag:hover { filter: brightness(.95) }
.coming [aria-pressed=true] { box-shadow: 0 0 0 1.5px var(--ink) }

.strips { display: grid; gap: .5rem; margin: 1.5rem 0 }
.strip { display: flex; align-items: center; gap: clamp(1px, .2vw, 3px); margin-bottom: 3px }
.strip small { flex: 0 0 2.5rem; color: var(--muted-foreground); font-variant-numeric: tabular-nums }
.strip i { flex: 1; height: 1.05rem }
.strips i { border-radius: 3px }
.strips .fit { background: light-dark(#23835a, #4cc48f) }
.strips .disrupted { background: repeating-linear-gradient(135deg, light-dark(#7b43c4, #b98cf5) 0 3px, light-dark(#d9c5f3, #432d61) 3px 5px) }
.strips .different { background: var(--accent) }
.strip .middle:not(.unsearched) { outline: 1.5px solid var(--foreground) }
.axis { display: grid; grid-template-columns: 1fr auto 1fr; padding-inline-start: 2.6rem; color: var(--muted-foreground); font-size: .85rem }
.axis strong { color: var(--foreground) }
.axis :last-child { text-align: end }
.strips .legend { justify-content: center; padding-inline-start: 2.6rem }

/* The desk */
.regions { display: grid; grid-template-columns: repeat(auto-fill, minmax(min(100%, 25rem), 1fr)); gap: 1rem; align-items: start }
.regions h2 { font-family: var(--font-heading); font-size: 1.35rem }
.regions h2 a { color: inherit; text-decoration: none }
.odd-days:empty { display: none }
.odd-days { padding: 0; list-style: none }
.odd-days a { display: grid; grid-template-columns: 8.75rem 1fr; gap: .5rem; margin-inline: -.5rem; padding: .4rem .5rem; border-radius: var(--radius); color: inherit; font-variant-numeric: tabular-nums; text-decoration: none }
.odd-days a:hover { background: var(--muted) }

/* Pasting */
.paste { max-width: 52rem }
.paste textarea { min-height: 9rem; max-height: 16rem; font-family: ui-monospace, monospace; font-size: .85rem }
