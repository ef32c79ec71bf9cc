@import "stet/look";
@import "./layout.css";

@palette { color: #f0c36d; gray: cool }

/* The page is always dark, since a bright screen would drown the lamps. */
:root {
  color-scheme: dark;
  --font-heading: "Iowan Old Style", "Palatino Linotype", Palatino, Georgia, "Liberation Serif", serif;
  --radius: 10px;
  --background: light-dark(#fff, #0b1320);
  --card: light-dark(#fff, #101b2c);
  --popover: light-dark(#fff, #101b2c);
  --night: #020409;
  --tile: #16243a;
  --tile-hover: #223858;
  --line: #263853;
  --brass: #f0c36d;
  --right: #7fe0b4;
  --wrong: #ffa08c;
}

.lamp-white { --lamp: #fffaf0; }
.lamp-red { --lamp: #ff3b30; }
.lamp-green { --lamp: #1ff08c; }

.right { color: var(--right); }
.wrong { color: var(--wrong); }

.page :where(h1, h2, h3, p, figure) { margin: 0; }

.toggle {
  display: flex;
  align-items: center;
  gap: 8px;
  font-size: 0.85rem;
}

.reminder {
  padding-left: 12px;
  border-left: 2px solid var(--brass);
  font: italic 1rem/1.35 var(--font-heading);
}

.page h3 {
  margin-bottom: 4px;
  color: var(--muted-foreground);
  font: 600 0.85rem/1.4 var(--font-sans);
}

/* Rows that have a name on the left and its value on the right. */
.facts {
  margin: 0;
  padding: 0;
  font-size: 0.85rem;
  list-style: none;
}

.facts li {
  display: flex;
  align-items: center;
  gap: 8px;
  margin: 0;
  padding: 3px 0;
  border-top: 1px solid var(--line);
}

.facts li > :last-child { margin-left: auto; }

/* A gradient stops working in an element that has `display: none`. */
.gradients {
  position: absolute;
  width: 0;
  height: 0;
}

.page td.wrapping { white-space: normal; }

/* In high-contrast colors the sea stays dark, and only the words on it follow the system. */
@media (forced-colors: active) {
  .window { forced-color-adjust: none; }

  .window-top, .caption { forced-color-adjust: auto; }
}
