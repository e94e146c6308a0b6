@import "stet/look";

@palette { color: #e8a849; gray: warm }

:root {
  --font-heading: "Iowan Old Style", "Palatino Linotype", Palatino, Georgia, serif;
  --font-size: 14px;
  --paper: #faf5ea;
  --ink: #1b1a24;
  --lamp: #ffd98a;
  --frost: #2b8fd0;
  --snag: #e0402a;
}

html,
body {
  background: #191614;
}

/* The sitter is on the left, the easel in the middle, the plotter on the right and the shelf below. */
.studio {
  display: grid;
  grid-template:
    "header easel plotter" auto
    "sitter easel plotter" 1fr
    "shelf shelf shelf" auto / 19.5rem minmax(0, auto) 19.5rem;
  justify-content: space-evenly;
  gap: 14px 24px;
  min-height: 100dvh;
  /* A scroll bar takes its room from the margins, and not from the sheet. */
  padding: 20px calc(24px - (100vw - 100%) / 2);
  background: radial-gradient(ellipse at 50% 35%, #322a23, #191614 70%);
}

.studio > header {
  grid-area: header;
}

h1 {
  font-size: 1.65rem;
  font-style: italic;
  font-weight: 400;
}

.studio > header p {
  margin-top: 4px;
  color: var(--muted-foreground);
}

.sitter {
  grid-area: sitter;
  display: grid;
  align-content: start;
  gap: 12px;
}

.plotter {
  grid-area: plotter;
  display: grid;
  align-content: start;
  gap: 14px;
}

.panel {
  display: grid;
  gap: 10px;
  padding: 14px;
  border: 1px solid rgb(255 255 255 / 0.08);
  border-radius: 10px;
  background: rgb(255 255 255 / 0.03);
}

.panel h2 {
  font-size: 1.1rem;
  font-weight: 400;
}

.pair {
  display: grid;
  grid-template-columns: 1fr 1fr;
  gap: 6px;
}

.pair button {
  padding-inline: 4px;
}

.hint {
  margin: 0;
  color: var(--muted-foreground);
  font-size: 0.8rem;
}

/* The easel can't slide out of this column, which ends above the shelf. */
.easel-column {
  grid-area: easel;
  width: max(20rem, calc((100dvh - 112px) * 22 / 27));
  max-width: 100%;
}

.easel {
  display: grid;
  gap: 14px;
}

@media (max-width: 1180px) {
  .studio {
    grid-template:
      "header easel" auto
      "sitter easel" auto
      "plotter easel" 1fr
      "shelf shelf" auto / 19.5rem minmax(0, auto);
  }

  .easel {
    position: sticky;
    top: 20px;
  }
}

@media (max-width: 720px) {
  .studio {
    grid-template: "header" "easel" "sitter" "plotter" "shelf" / minmax(0, 1fr);
    gap: 20px;
    padding: 16px;
  }

  .easel-column {
    width: 100%;
  }

  .easel {
    position: static;
  }
}

.segmented {
  display: flex;
  width: 100%;
}

.segmented button {
  flex: auto;
  padding-inline: 4px;
}

/* The buttons that save and keep are at the bottom right, and a comparison's and the shelf's are
   along the bottom. Messages can pile up, so they get a column that has none of those. */
@media (min-width: 1181px) {
  .toasts {
    --toasts-inset: 1rem auto auto 1rem;
  }

  /* These are at the foot of the window, where a comparison has its first Open. */
  :root:has(.comparison) :is(#notices, .unsaved) {
    inset-block: 1rem auto;
  }
}
