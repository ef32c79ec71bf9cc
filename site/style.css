@import "stet/look";

@palette { color: #f0c36d; gray: cool }

/* The page is always dark, since a bright screen would drown the lamps. */
:root {
  color-scheme: dark;
  --font-heading: "Iowan Old Style", "Palatino Linotype", Palatino, Georgia, "Liberation Serif", serif;
  --radius: 10px;
  --background: light-dark(#fff, #0b1320);
  --card: light-dark(#fff, #101b2c);
  --popover: light-dark(#fff, #101b2c);
  --night: #020409;
  --tile: #16243a;
  --tile-hover: #223858;
  --line: #263853;
  --brass: #f0c36d;
  --right: #7fe0b4;
  --wrong: #ffa08c;
}

.lamp-white { --lamp: #fffaf0; }
.lamp-red { --lamp: #ff3b30; }
.lamp-green { --lamp: #1ff08c; }

.right { color: var(--right); }
.wrong { color: var(--wrong); }

.page :where(h1, h2, h3, p, figure) { margin: 0; }

.page {
  --console-width: clamp(380px, 32vw, 480px);
  display: flex;
  flex-direction: column;
  min-height: 100dvh;
}

.masthead {
  display: flex;
  flex-wrap: wrap;
  align-items: center;
  gap: 4px 28px;
  min-height: 56px;
  padding: 0 20px;
}

.masthead h1 {
  font-size: 1.35rem;
  letter-spacing: 0;
}

.masthead .ask { margin-left: auto; }

.masthead em {
  color: var(--brass);
  font-weight: 400;
}

.notice {
  display: flex;
  align-items: center;
  justify-content: space-between;
  gap: 12px;
  min-height: 46px;
  margin: 0 20px 12px;
  padding-block: 0;
}

/* The window gives up the room that the notice takes, so that its caption stays on the screen. */
.page:has(> .notice) { --notice-room: 58px; }
.page:has(> .notice + .notice) { --notice-room: 116px; }

.page > main,
.page [role="tabpanel"] {
  display: grid;
  flex: 1;
  grid-template-columns: minmax(0, 1fr);
  margin: 0;
  padding: 0;
}

.masthead [role="tablist"] {
  margin: 0;
  border: 0;
  box-shadow: none;
}

/* A screen that's read from top to bottom. */
.report {
  display: flex;
  flex-direction: column;
  gap: 24px;
  width: min(100%, 1160px);
  margin-inline: auto;
  padding: 12px 20px 20px;
}

.report h2 { font: 600 1.3rem/1.3 var(--font-heading); }

/* A window onto the sea, with the controls beside it. */
.bridge {
  display: grid;
  grid-template-columns: minmax(0, 1fr) var(--console-width);
  gap: 20px;
  padding: 0 20px 20px;
}

/* The sea has a row to itself, so that no words lie over a lamp. A lamp is 3 px across when that
   row is 192 by 96 px, so every layout has to leave it more. */
.window {
  position: sticky;
  top: 12px;
  display: grid;
  grid-template: auto minmax(100px, 1fr) auto / minmax(0, 1fr);
  align-self: start;
  min-height: calc(100dvh - 76px - var(--notice-room, 0px));
  overflow: hidden;
  border: 1px solid var(--line);
  border-radius: 16px;
  background: var(--night);
}

.window .sea { grid-area: 2 / 1 / 3 / 2; }

.window-top {
  position: relative;
  display: flex;
  flex-wrap: wrap;
  align-items: center;
  justify-content: space-between;
  gap: 2px 12px;
  margin: 14px 18px 0;
}

.caption {
  position: relative;
  grid-row: 3;
  padding: 28px 16px 18px;
  background: linear-gradient(transparent, #020409b0);
  color: #d5deec;
  font: italic 1.15rem/1.3 var(--font-heading);
  text-align: center;
}

.toggle {
  display: flex;
  align-items: center;
  gap: 8px;
  font-size: 0.85rem;
}

.console {
  display: flex;
  flex-direction: column;
  gap: 14px;
  min-width: 0;
}

.console :is(legend, .prompt) {
  margin-bottom: 8px;
  padding: 0;
  font: 600 1.15rem/1.3 var(--font-heading);
}

/* The way on is always in reach, however short the window. */
.onward {
  position: sticky;
  bottom: 0;
  display: flex;
  gap: 8px;
  margin-block: auto -10px;
  padding-block: 10px;
  background: var(--background);
}

/* A control that gets the focus mustn't end up behind it. */
:root { scroll-padding-bottom: 72px; }

.onward button {
  min-height: 46px;
  font-size: 0.95rem;
}

.onward .primary { flex: 1; }

/* Where a notice fits on one line above the window, it takes no room from the controls. */
@media (min-width: 1280px) {
  .page:has(.bridge) > .notice { margin-right: calc(var(--console-width) + 40px); }

  .console { margin-top: calc(-1 * var(--notice-room, 0px)); }
}

/* A short laptop's window has width to spare, so the controls spread out. */
@media (min-width: 1280px) and (max-height: 759px) {
  .page { --console-width: 600px; }
}

@media (max-width: 760px) {
  /* A control that gets the focus mustn't end up behind the window. */
  :root { scroll-padding-top: max(34dvh, 200px); }

  .report { padding-inline: 12px; }
  .notice { margin-inline: 12px; }

  .masthead {
    gap: 0 12px;
    padding: 4px 12px 8px;
  }

  .masthead [role="tablist"] {
    order: 1;
    width: 100%;
  }

  .masthead h1 { font-size: 1.15rem; }

  .bridge {
    grid-template-columns: minmax(0, 1fr);
    align-content: start;
    gap: 12px;
    padding: 0 12px 16px;
  }

  /* The lights stay in sight while she scrolls down to answer. */
  .window {
    top: 0;
    z-index: 1;
    min-height: max(32dvh, 190px);
  }

  .window-top { margin: 8px 12px 0; }

  .caption {
    padding: 12px 8px 6px;
    font-size: 0.9rem;
  }
}

/* Held sideways, a phone has no room under the window, so the controls go back beside it. */
@media (min-width: 568px) and (max-width: 760px) and (max-height: 480px) {
  :root { scroll-padding-top: 0; }

  .masthead { padding-block: 0; }

  .masthead [role="tablist"] {
    order: 0;
    width: auto;
  }

  .bridge { grid-template-columns: minmax(0, 1fr) minmax(316px, 1fr); }

  .window {
    top: 8px;
    min-height: calc(100dvh - 64px - var(--notice-room, 0px));
  }
}

/* With no room for the controls beside the window or under it, the window scrolls away. The title
   gives up its row, so that the lights are in sight to begin with. */
@media (max-width: 567px) and (max-height: 359px) {
  :root { scroll-padding-top: 0; }

  .masthead {
    column-gap: 0;
    padding-block: 0;
    min-height: 46px;
  }

  .masthead h1 {
    position: absolute;
    clip-path: inset(50%);
  }

  .masthead [role="tablist"] {
    order: 0;
    width: auto;
  }

  .window {
    position: relative;
    min-height: min(100dvh - 54px, 190px);
  }
}

/* Here the way on would hide too much of what's above it. */
@media (max-height: 259px) {
  :root { scroll-padding-bottom: 0; }

  .onward { position: static; }
}

.pair {
  display: grid;
  grid-template-columns: repeat(2, minmax(0, 1fr));
  gap: 10px;
}

.reminder {
  padding-left: 12px;
  border-left: 2px solid var(--brass);
  font: italic 1rem/1.35 var(--font-heading);
}

.page h3 {
  margin-bottom: 4px;
  color: var(--muted-foreground);
  font: 600 0.85rem/1.4 var(--font-sans);
}

/* Rows that have a name on the left and its value on the right. */
.facts {
  margin: 0;
  padding: 0;
  font-size: 0.85rem;
  list-style: none;
}

.facts li {
  display: flex;
  align-items: center;
  gap: 8px;
  margin: 0;
  padding: 3px 0;
  border-top: 1px solid var(--line);
}

.facts li > :last-child { margin-left: auto; }

/* A gradient stops working in an element that has `display: none`. */
.gradients {
  position: absolute;
  width: 0;
  height: 0;
}

.page td.wrapping { white-space: normal; }

/* In high-contrast colors the sea stays dark, and only the words on it follow the system. */
@media (forced-colors: active) {
  .window { forced-color-adjust: none; }

  .window-top, .caption { forced-color-adjust: auto; }
}
