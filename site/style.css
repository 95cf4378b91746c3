@import "stet/look";

@palette { color: #a8402a; gray: warm; buttons: ink }

/* The page is ink on paper. Red marks a text that has most of a group, and blue the sorted word. */
:root {
  --serif: "Iowan Old Style", Charter, "Palatino Linotype", Georgia, "Liberation Serif", serif;
  --font-heading: var(--serif);
  --radius: 5px;
  --spacing: 3.5px;
  --margin: clamp(0.75rem, 2.5vw, 2.5rem);
  --background: light-dark(#fbf9f4, #1a1815);
  --popover: var(--background);
  --quiet-ink: light-dark(#4f4a42, #c2bbae);
  --pencil: light-dark(#a39b8b, #7c7567);
  --sorted: light-dark(#1f5f86, #86bfe3);
  --wash: light-dark(#f2eee4, #26231f);
}

.page {
  display: flex;
  flex-direction: column;
  height: 100dvh;
  min-height: 34rem;
  max-width: 88rem;
  margin: 0 auto;
  outline: 0;
}

.page > main { display: flex; flex: 1; flex-direction: column; min-height: 0 }

.toasts { --toasts-inset: auto 1rem 4.5rem auto }

.notice {
  max-width: 30rem;
  margin: 16vh auto 0;
  padding: 0 1rem;
  text-align: center;
  overflow-wrap: anywhere;
}

.notice h2 { margin-bottom: 0.5rem; font-size: 1.5rem; font-weight: 400 }
.notice p { color: var(--muted-foreground) }

/* The table is extra/data_table's, with its rules taken out. */
.concordance {
  --tick-width: 2rem;
  --source-width: 9.5rem;
  --sense-width: 7.5rem;
  --note-width: clamp(7rem, 12vw, 16rem);
  --lean: calc(var(--sense-width) + var(--note-width) - var(--source-width) - var(--tick-width));
  flex: 1;
  min-height: 0;
  margin: 0;
  padding: 0 var(--margin);
  scroll-padding: 3rem 0;
}

.concordance :is(th, td) { box-sizing: border-box; padding: 0 }
.concordance td { height: 1.75rem; border: 0; box-shadow: none; vertical-align: middle }
.concordance :is(th:first-child, .tick) { width: var(--tick-width); padding-left: 0.5rem }

.concordance :is(:checked, :indeterminate) {
  border-color: var(--sorted);
  background-color: var(--sorted);
}

.concordance [type="checkbox"]:not(:checked, :indeterminate, :hover, :focus-visible) {
  opacity: 0.45;
}

.concordance th:nth-last-child(4) { width: var(--source-width) }
.concordance th:nth-last-child(2) { width: var(--sense-width); padding-left: 0.4rem }
.concordance th:nth-last-child(1) { width: var(--note-width); padding-left: 0.4rem }

/* Three things, of which the second is on the page's center line. The columns to the right of them
   are wider than those to the left, so the left one gets the difference. */
.astride { display: grid; grid-template-columns: var(--lean) minmax(0, 1fr) auto minmax(0, 1fr) }
.astride:dir(rtl) { grid-template-columns: minmax(0, 1fr) auto minmax(0, 1fr) var(--lean) }
.astride:dir(ltr) > :first-child, .astride:dir(rtl) > :last-child { grid-column: span 2 }

/* Where there's little room, a button shows only its icon. Screen readers still get its words. */
@media (width < 70rem) {
  .words {
    position: absolute;
    width: 1px;
    overflow: hidden;
    clip-path: inset(50%);
    white-space: nowrap;
  }
}

/* On a phone, a line has the whole width, and its text and labels go under it. */
@media (width < 52rem) {
  .concordance { --lean: 0px }
  .concordance :is(table, thead, tbody) { display: block; min-width: 0 }
  .concordance thead { position: sticky; top: 0; z-index: 2 }
  .concordance :is(thead tr, .heading, .heading td) { display: block; height: auto }
  .concordance th { display: none }
  .concordance th:nth-child(3) { display: block; width: auto; height: auto; padding: 0.2rem 0 }

  .concordance .occurrence {
    display: grid;
    grid-template-columns: 2rem 1.3fr 1fr 1fr;
    padding-top: 0.35rem;
  }

  .concordance .occurrence td { min-width: 0; align-content: center }
  .concordance .occurrence td:nth-child(3) { grid-area: 1 / 1 / 2 / -1 }
}
