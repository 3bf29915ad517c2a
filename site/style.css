@import "stet/look";

/* Blue is for what to do next, which leaves green, amber and red to say how fresh a check is. */
@palette { color: #2457c5; gray: cool }

main, dialog { overflow-wrap: anywhere }
:is(.stack, .step-preview, form) p { margin-block: 0 }
.person { display: inline-flex; align-items: center; gap: .5rem; color: inherit; text-decoration: none }

/* Signing in */
.lobby { padding-top: 10vh }
.sign-in .logo { width: 2.5rem; height: 2.5rem; color: var(--primary-text) }
.sign-in { width: calc(100% - 2rem); max-width: 24rem; margin: 10vh auto }
.sign-in-again .sign-in { width: 100%; margin-block: 0 }
.signed-out { visibility: hidden }
.sign-in-again { width: 26rem; border: 0; background: none; box-shadow: none }
.sign-in-again[open] { display: grid; gap: 1rem }
.sign-in-again > .row { order: -1 }
.sign-in-again::backdrop { background: var(--background) }

/* Steps */
.prose { white-space: pre-wrap }
.command, mark.value { font-family: ui-monospace, Menlo, Consolas, monospace }
.command { max-width: none; padding: .5rem .75rem; border-radius: var(--radius); background: var(--muted); font-size: .9em; white-space: pre-wrap }
mark { padding: .05em .3em; border-radius: .3em; box-decoration-break: clone }
mark.value { background: var(--selected); color: var(--primary-text); font-size: .9em; font-weight: 600 }
mark.blank { border: 1px dashed var(--primary-text); background: none; color: var(--primary-text) }
.step-number { display: inline-grid; place-items: center; flex: none; min-width: 1.75rem; height: 1.75rem; padding-inline: .3rem; border-radius: 1rem; background: var(--secondary); font-size: .8rem; font-weight: 600 }
.step-preview { display: grid; gap: .5rem }
.step-preview > .row { --gap: .6rem }
.facts { display: grid; grid-template-columns: 4.5rem 1fr; gap: .15rem .5rem; margin: 0; font-size: .92em }
.facts:empty { display: none }
.facts dt { color: var(--muted-foreground) }
.facts dd { margin: 0 }
.loose-checks, .not-undone { --gap: .4rem }
:is(.loose-checks, .not-undone) ul { margin: 0 }
.draft-steps { margin-bottom: 1rem }
.draft-steps > li { align-items: start; padding: 1rem }
.draft-step { flex: 1; min-width: 0; --gap: .5rem }
.rollback-list { margin-top: .5rem; padding-inline-start: 1rem; border-inline-start: 3px solid var(--warning-mark); --gap: .75rem }
.rollback-list > .eyebrow { display: flex; align-items: center; gap: .4rem }
.rollback-list .draft-steps { margin: 0 }
@media (width > 40rem) { .step-preview > :not(.row), .rollback-list, .add-rollback { margin-inline-start: 2.35rem } }

/* A main column with panels beside it */
.workspace { display: grid; gap: 2rem; align-items: start; grid-template-columns: minmax(0, 1fr) }
@media (width > 60rem) { .workspace { grid-template-columns: minmax(0, 1fr) 22rem } }
.side-panels { --gap: 1.75rem }
.side-panels > section { --gap: .6rem }
.side-panels > section > h2 { font-size: 1rem }

/* Editing a step */
.step-form { max-width: none }
.step-form textarea.code { font-family: ui-monospace, Menlo, Consolas, monospace }
.blanks-hint { line-height: 2 }
.blanks-hint kbd { color: var(--foreground); font: 1em ui-monospace, Menlo, Consolas, monospace }
.value-row { flex-wrap: nowrap }
.value-row > div { flex: 1; min-width: 0 }
.value-row > div > input { width: 100% }
.value-row > label { flex: none }

/* Runbooks */
.wide-dialog { width: 56rem }
.wide-dialog form { max-width: none }
.published-steps > li { display: grid; grid-template-columns: minmax(0, 1fr); gap: .5rem; padding-block: 1.25rem }
.published-steps > li:first-child { padding-top: 0 }
td small { display: block; font-weight: 400 }
@media (width <= 60rem) { .start-panel { order: -1 } }

/* The step that a run is at */
#prompt, .step-card h2 { outline: none }
.step-card { padding: 1.5rem; border-top: 4px solid var(--primary) }
.step-card.repeat { border-top-color: var(--warning-mark) }
.step-card h2 { font-size: 1.5rem; scroll-margin-top: 10rem }
.offered-before ~ .step-card h2 { scroll-margin-top: 20rem }
.eyebrow { color: var(--muted-foreground); font-size: .8rem; font-weight: 600; letter-spacing: .06em; text-transform: uppercase }
.instruction { font-size: 1.15rem; line-height: 1.65 }
.changed-value .value { white-space: pre-wrap }
.relied-on { font-size: .92em }
.outcome { max-width: none; padding-top: 1.25rem; border-top: 1px solid var(--border) }
.outcome footer { padding-top: 0; border: 0 }
.value-fields { display: grid; grid-template-columns: repeat(auto-fit, minmax(11rem, 1fr)); gap: 1rem }
.done-at input { max-width: 16rem }
.verdict { display: grid; grid-template-columns: 1fr 1fr; gap: 1rem }
.verdict label { padding: .75rem 1rem; border: 1px solid var(--input); border-radius: var(--radius); font-weight: 600; cursor: pointer }
.verdict label:has(:checked) { border-color: var(--destructive); background: var(--destructive-soft) }
.verdict label.passed:has(:checked) { border-color: var(--success); background: var(--success-soft) }
.ending { padding: 2rem; align-items: center; justify-items: center; text-align: center; --gap: .5rem }
.ending svg { width: 2.5rem; height: 2.5rem }

/* What was typed for a step and hasn't been recorded. Stet draws each .draft. */
.unrecorded { --gap: .5rem }
.unrecorded:empty { display: none }
.draft { display: grid; gap: .5rem; justify-items: start; margin: 0; padding-inline-start: .75rem; border-inline-start: 3px solid var(--primary) }
.draft dl { margin: 0 }

/* A run's checks, values and steps */
.checks .list > li { flex-wrap: nowrap; gap: .5rem }
.checks .list > li > div { flex: 1; min-width: 0 }
.values dl { margin: 0 }
.values dl > div { display: grid; grid-template-columns: 7rem minmax(0, 1fr); gap: .5rem; align-items: center; min-height: 2.25rem }
.values dt { color: var(--muted-foreground) }
.values dd { display: flex; align-items: center; gap: .5rem; margin: 0 }
.values dd > :not(mark) { flex: none }
.outline-steps { display: grid; gap: .5rem; margin: 0; padding: 0; list-style: none }
.outline-steps li { display: flex; align-items: center; gap: .75rem }
.outline-steps time { display: block; font-size: .85em }
.outline-steps .badge { flex: none }
.outline-steps .dropped .title { text-decoration: line-through }
.outline-steps :is(.done, .dropped) { color: var(--muted-foreground) }
.outline-steps .done .step-number { background: var(--success-soft); color: var(--success) }
.outline-steps .stale .step-number { background: var(--destructive-soft); color: var(--destructive) }
.outline-steps [aria-current] { font-weight: 600 }
.outline-steps [aria-current] .step-number { background: var(--primary); color: var(--primary-foreground) }

/* A run's log, which is under its step on a wide screen, and last on a narrow one */
@media (width > 60rem) {
  .workspace:has(.log) { grid-template-rows: auto 1fr }
  .workspace:has(.log) > .side-panels { grid-area: 1 / 2 / span 2 }
}
.log h2 { font-size: 1rem }
.log ol { display: grid; gap: 1rem; margin: 0; padding: 0; list-style: none }
.log li { display: flex; gap: .75rem }
.log li > div { display: flex; flex: 1; flex-wrap: wrap; gap: .25rem 1rem; justify-content: space-between; min-width: 0; padding-top: .2rem }
.log :is(.note, .readings, details) { flex-basis: 100% }
.log .times { display: flex; flex-wrap: wrap; gap: 0 1rem }
.log .headline { font-weight: 500 }
.log :is(time, summary, .readings) { color: var(--muted-foreground); font-size: .9em; font-weight: 400 }
.log details, .log summary { min-height: 0; margin: 0; padding: 0; border: 0 }
.log summary { width: fit-content }
.log details p { margin-top: .4rem }
.log .note { padding-inline-start: .6rem; border-inline-start: 2px solid var(--border) }

/* Who holds a run */
.holder-bar { margin-bottom: 1.5rem; padding: .75rem 1rem; border-radius: var(--radius); background: var(--secondary); --gap: .5rem }
.holder-bar.mine { background: var(--selected) }
.holder-bar.mine button:not(.ghost) { border: 1px solid var(--input); background: var(--card) }
.briefing { padding-inline-start: .75rem; border-inline-start: 3px solid var(--primary) }

/* A rollback */
.rollback-dialog { width: 36rem }
.rollback-notice { margin-bottom: 1.5rem }
.rollback-notice p { max-width: none; margin: 0 }
.to-come { --gap: .6rem }

/* The board */
.group { margin-bottom: 2rem; --gap: .75rem }
.run-cards { display: grid; grid-template-columns: repeat(auto-fill, minmax(min(21rem, 100%), 1fr)); gap: 1rem; margin: 0; padding: 0; list-style: none }
.run-card { display: grid; grid-template-rows: 1fr; gap: .6rem; height: 100%; color: inherit; text-decoration: none }
.run-card:hover { border-color: var(--primary) }
.run-card > .row { --gap: .6rem }
.track { display: flex; gap: 2px; height: .4rem; overflow: hidden; border-radius: 1rem }
.track span { flex: 1; background: var(--accent) }
.track .done { background: var(--success-mark) }
.track .next { background: var(--primary) }
.track .stale { background: var(--destructive) }
