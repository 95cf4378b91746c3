@import "stet/look";

@palette { color: #a8402a; gray: warm; buttons: ink }

/* The page is ink on paper. Red is kept for the text that a second look leaves out. */
:root {
  --serif: "Iowan Old Style", Charter, "Palatino Linotype", Georgia, "Liberation Serif", serif;
  --font-heading: var(--serif);
  --radius: 5px;
  --spacing: 3.5px;
  --margin: clamp(0.75rem, 2.5vw, 2.5rem);
  --background: light-dark(#fbf9f4, #1a1815);
  --quiet-ink: light-dark(#4f4a42, #c2bbae);
  --wash: light-dark(#f2eee4, #26231f);
}

.page { display: flex; flex-direction: column; height: 100dvh; max-width: 110rem; margin: 0 auto }
.page > main { display: flex; flex: 1; flex-direction: column; min-height: 0 }

.notice { max-width: 30rem; margin: 16vh auto 0; padding: 0 1rem; text-align: center; overflow-wrap: anywhere }
.notice h2 { margin-bottom: 0.5rem; font-size: 1.5rem; font-weight: 400 }
.notice p { color: var(--muted-foreground) }
