@import "stet/look";

/* A pharmacy's green. The build works out the page's other colors from it. */
@palette { color: #0b7a55 }

:root { --mono: ui-monospace, "SF Mono", "Cascadia Mono", Menlo, "DejaVu Sans Mono", monospace }

.brand svg { padding: .3rem; width: 1.2rem; height: 1.2rem; border-radius: .5rem; background: var(--primary); color: var(--primary-foreground); fill: currentColor }
.account { height: auto; padding-block: .4rem; justify-content: start; text-align: start; white-space: normal }
.account small { display: block; color: var(--muted-foreground); font-weight: 400 }
.badges { display: inline-flex; align-items: center; gap: .35rem }
.causes { flex-wrap: wrap }
.person { display: inline-flex; align-items: center; gap: .5rem }

.welcome { display: grid; grid-template-columns: repeat(auto-fit, minmax(min(20rem, 100%), 1fr)); gap: 2rem 4rem; align-items: center; align-content: center; min-height: 100dvh; max-width: 60rem; margin-inline: auto; padding: 1.5rem }
body:has(.welcome) { background: linear-gradient(160deg, var(--selected), var(--background) 65%) fixed }
.welcome h1 { font-size: 2.4rem; line-height: 1.1 }
.welcome ol { display: grid; gap: .5rem; padding-inline-start: 1.25rem; color: var(--muted-foreground) }
.welcome .cross { width: 3rem; height: 3rem; color: var(--primary); fill: currentColor }

.sign-in { width: 100%; max-width: 24rem; margin-inline: auto }
.signed-out { visibility: hidden }
.sign-in-again { width: 26rem; border: 0; background: none; box-shadow: none }
.sign-in-again[open] { display: grid; gap: 1rem }
.sign-in-again > .row { order: -1 }
.sign-in-again::backdrop { background: var(--background) }

/* The desk. A row's title is a link that covers the whole row. */
.waiting { margin-inline-start: auto }
.repair-row { position: relative }
.repair-row .title { color: inherit; font-weight: 550; text-decoration: none; overflow-wrap: anywhere }
.repair-row .title::after { content: ""; position: absolute; inset: 0 }
.repair-row:hover .title { color: var(--primary-text); text-decoration: underline }
.prompt { display: inline-flex; align-items: center; justify-content: end; gap: .35rem; min-width: 8rem; color: var(--primary-text); font-weight: 550 }
@media (max-width: 40rem) {
  .repair-row { flex-wrap: wrap; justify-content: space-between; row-gap: .4rem }
  .repair-row > div { flex-basis: 100% }
  .repair-row small { white-space: normal }
}

/* The write-up. */
.write-up { width: 100%; max-width: 56rem }
.write-up .alert, .unfiltered { max-width: none }
:is(.count-line, .result) input { width: 100% }
.script-field { --code-min-height: 11rem; --code-max-height: 32rem; min-width: 0 }
.count-line { display: grid; grid-template-columns: minmax(0, 20rem) 7.5rem auto; gap: .5rem; align-items: start; justify-content: start }
.table-name { font-family: var(--mono); font-size: .92em; overflow-wrap: anywhere }

/* A repair's page. */
.repair { --code-max-height: 40rem }
.sign-offs { display: grid; grid-template-columns: repeat(auto-fit, minmax(9rem, 1fr)); gap: 1rem .5rem; padding: 0; list-style: none }
.sign-offs > li { display: grid; align-content: start; gap: .1rem; margin: 0; padding-top: .6rem; border-top: 4px solid var(--accent); color: var(--muted-foreground) }
.sign-offs strong { display: flex; align-items: center; gap: .4rem }
.sign-offs > .signed { border-color: var(--success-mark) }
.sign-offs > .signed strong { color: var(--success) }
.sign-offs > .signed .signer { color: var(--foreground) }
.sign-offs > .differs { border-color: var(--destructive) }
.sign-offs > .differs strong { color: var(--destructive) }
.sign-offs.void { filter: grayscale(1) }
.repair-body { margin-top: 2rem; display: grid; gap: 2rem; align-items: start; grid-template-columns: minmax(0, 1fr) }
.repair-record { display: grid; gap: 2rem; grid-template-columns: minmax(0, 1fr) }
.repair-record > section > *, .history p { margin-block: 0 }
.repair-record > section { display: grid; gap: .75rem; grid-template-columns: minmax(0, 1fr) }
.next-step { --gap: .85rem; box-shadow: 0 2px 10px rgb(0 0 0 / .05) }
.next-step summary { color: var(--primary-text) }
.next-step > p:not(.alert) { color: var(--muted-foreground) }
@media (min-width: 76rem) {
  .repair-body { grid-template-columns: minmax(0, 1fr) 22rem }
  .next-step { order: 1 }
}
.mismatch { --gap: .5rem; padding-inline-start: .75rem; border-inline-start: 3px solid var(--accent) }
.mismatch > details { border: 0 }
.mismatch.open { border-color: var(--destructive) }
.offer { --gap: .5rem; padding: .75rem; border: 1px solid var(--border); border-radius: var(--radius) }
.offer > .badge { align-self: start; justify-self: start }
.results { display: grid; gap: .5rem }
.results > .link { justify-self: start; font-size: .9em }
.result { display: grid; grid-template-columns: minmax(0, 1fr) 6.5rem; gap: .5rem; align-items: center; overflow-wrap: anywhere }
.result.extra { grid-template-columns: minmax(0, 1fr) auto 6.5rem; gap: .25rem }
.result > * { grid-column: auto }
.compared { display: inline-flex; align-items: center; gap: .35rem }
.prose { white-space: pre-wrap; overflow-wrap: anywhere }
/* A line's number is drawn here, so that it's neither found nor copied with the script. */
.long-script { --gutter: calc(var(--digits) * 1ch + 1.75rem); max-height: var(--code-max-height); overflow: auto; margin: 0; padding: .5rem 0; border: 0; border-radius: 0; background: none; font: 13px / 20px var(--mono); white-space: pre-wrap; overflow-wrap: anywhere; tab-size: 4 }
.long-script > span { display: block; padding-inline: var(--gutter) .75rem }
.long-script > span[data-line*="\a"] { white-space: pre }  /* so that its lines stay beside their numbers */
.long-script > span::before { content: attr(data-line); float: left; width: calc(var(--digits) * 1ch); margin-left: calc(.75rem - var(--gutter)); color: var(--muted-foreground); text-align: right; white-space: pre }
@media print { .long-script { max-height: none } }
.fingerprint { color: var(--muted-foreground); font-size: .8rem; overflow-wrap: anywhere }
.fingerprint code { padding: 0; background: none }

/* The history is a line of markers down the page. */
.history { display: grid; margin: 0; padding: 0; list-style: none }
.history > li { position: relative; display: grid; grid-template-columns: 2rem minmax(0, 1fr); gap: .75rem; margin: 0; padding-bottom: 1.1rem }
.history > li:not(:last-child)::before { content: ""; position: absolute; inset: 2rem auto 0 1rem; border-inline-start: 1px solid var(--border) }
.history > li > div { display: flex; flex-wrap: wrap; align-items: baseline; gap: .35rem .6rem; padding-top: .25rem }
.history > li > div > :not(.deed, small, button) { flex: 1 0 100%; min-width: 0 }
.marker { display: grid; place-items: center; width: 2rem; height: 2rem; border-radius: 50%; background: var(--muted); color: var(--muted-foreground) }
.marker svg { width: 1rem; height: 1rem }
.comment { max-width: none; margin-inline-start: 2.75rem; gap: .5rem }
.comment > div, .comment textarea { width: 100% }
.remark { max-width: none; padding: .5rem .75rem; border-radius: var(--radius); background: var(--muted) }
.tallies { display: flex; flex-wrap: wrap; gap: .25rem 1rem; font-size: .9em; font-weight: 600 }
.tallies .table-name { color: var(--muted-foreground); font-weight: 400 }
:is(.happening-agreed, .happening-approved) .marker { color: var(--success); background: var(--success-soft) }
.happening-differed .marker { color: var(--destructive); background: var(--destructive-soft) }
