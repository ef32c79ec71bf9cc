/* Where things go, in each shape of window. There are four layouts, and no two of them overlap.

     Layout         Window, in px                  What it does
     PHONE          up to 760 wide                 puts the controls under the sea
     SHORT LAPTOP   from 1280 wide, to 759 high    spreads them over a wider column
     LAPTOP         any other, up to 859 high      shrinks the portraits, and packs the helm closer
     TALL           any other                      keeps everything one above another

   A phone's has two variants, SIDEWAYS and TINY. The frame and the night's form come first, then
   the layouts, and last the adjustments that cut across them. A view's own sheet only restyles its
   insides for a narrow window, as turntable.css does to size the model on a phone. */

/* THE FRAME */

.page {
  --console-width: clamp(380px, 32vw, 480px);
  --notice-room: 0px;
  display: flex;
  flex-direction: column;
  min-height: 100dvh;
}

.masthead {
  display: flex;
  flex-wrap: wrap;
  align-items: center;
  gap: 4px 28px;
  min-height: 56px;
  padding: 0 20px;
}

.masthead h1 {
  font-size: 1.35rem;
  letter-spacing: 0;
}

.masthead .ask { margin-left: auto; }

.masthead em {
  color: var(--brass);
  font-weight: 400;
}

.notice {
  display: flex;
  align-items: center;
  justify-content: space-between;
  gap: 12px;
  min-height: 46px;
  margin: 0 20px 12px;
  padding-block: 0;
}

/* Each notice is 46 px high, with 12 px under it. The sea gives up that room, so that its caption
   stays on the screen. */
.page:has(> .notice) { --notice-room: 58px; }
.page:has(> .notice + .notice) { --notice-room: 116px; }

.page > main,
.page [role="tabpanel"] {
  display: grid;
  flex: 1;
  grid-template-columns: minmax(0, 1fr);
  margin: 0;
  padding: 0;
}

.masthead [role="tablist"] {
  margin: 0;
  border: 0;
  box-shadow: none;
}

/* A screen that's read from top to bottom. */
.report {
  display: flex;
  flex-direction: column;
  gap: 24px;
  width: min(100%, 1160px);
  margin-inline: auto;
  padding: 12px 20px 20px;
}

.report h2 { font: 600 1.3rem/1.3 var(--font-heading); }

/* A window onto the sea, with the controls beside it. */
.bridge {
  display: grid;
  grid-template-columns: minmax(0, 1fr) var(--console-width);
  gap: 20px;
  padding: 0 20px 20px;
}

/* The sea has a row to itself, so that no words lie over a lamp. A lamp is 3 px across when that
   row is 192 by 96 px, so every layout has to leave it more. The 76 px are the masthead and the
   padding at the foot. */
.window {
  position: sticky;
  top: 12px;
  display: grid;
  grid-template: auto minmax(100px, 1fr) auto / minmax(0, 1fr);
  align-self: start;
  min-height: calc(100dvh - 76px - var(--notice-room));
  overflow: hidden;
  border: 1px solid var(--line);
  border-radius: 16px;
  background: var(--night);
}

.window .sea { grid-area: 2 / 1 / 3 / 2; }

.window-top {
  position: relative;
  display: flex;
  flex-wrap: wrap;
  align-items: center;
  justify-content: space-between;
  gap: 2px 12px;
  margin: 14px 18px 0;
}

.caption {
  position: relative;
  grid-row: 3;
  padding: 28px 16px 18px;
  background: linear-gradient(transparent, #020409b0);
  color: #d5deec;
  font: italic 1.15rem/1.3 var(--font-heading);
  text-align: center;
}

.console {
  display: flex;
  flex-direction: column;
  gap: 14px;
  min-width: 0;
}

.console :is(legend, .prompt) {
  margin-bottom: 8px;
  padding: 0;
  font: 600 1.15rem/1.3 var(--font-heading);
}

/* The way on is always in reach, however short the window. */
.onward {
  position: sticky;
  bottom: 0;
  display: flex;
  gap: 8px;
  margin-block: auto -10px;
  padding-block: 10px;
  background: var(--background);
}

/* A control that gets the focus mustn't end up behind it, and it's 66 px high. */
:root { scroll-padding-bottom: 72px; }

.onward button {
  min-height: 46px;
  font-size: 0.95rem;
}

.onward .primary { flex: 1; }

/* THE NIGHT'S FORM

   The model's card takes whatever height the rest of the page leaves, so that the whole night is in
   sight. It's sized by its width, and it's 1.49 times as wide as it's high (400 by 268, in
   dial.stet). So each --card-offset is 1.49 times the height of all else, from the masthead to the
   big button. These values are for "Lights only", and each layout sets just those that differ. */
.answer-form {
  --reserved: var(--notice-room);
  --room: calc(100dvh - var(--reserved));
  --card-least: 240px;
  --card-most: 52dvh;
  --card-growth: 1.49;
  --card-offset: 790px; /* All else is 530 px high. */
  --card-width: clamp(
    var(--card-least),
    var(--card-growth) * var(--room) - var(--card-offset),
    var(--card-most)
  );
  --hint-width: 104px;
  --hint-height: 30px;
}

/* The hint shares the legend's line, so that it's beside the tiles and takes little room. */
.answer-form .type-choice legend {
  align-items: center;
  height: var(--hint-height);
  margin-bottom: 4px;
  padding-right: calc(var(--hint-width) + 10px);
}

/* THE LAYOUTS */

/* In all but a phone's, the helm has tighter spacing, to make room for the actions. */
@media (width >= 761px) {
  .at-the-helm { gap: 6px; }

  .at-the-helm .advice { margin-bottom: 8px; }
}

/* TALL. The actions fit under the model. */
@media (width >= 761px) and (height > 859px) {
  .at-the-helm {
    --card-least: 230px;
    --card-offset: 960px; /* With the actions, all else is 644 px high. */
  }
}

/* Below that, in both laptops' layouts, the words go beside the model at the helm, so that the
   actions are clear of the big button. */
@media (width >= 761px) and (height <= 859px) {
  .at-the-helm { --card-least: 220px; }

  .at-the-helm .heading-choice {
    display: grid;
    grid-template-columns: minmax(0, 1fr) var(--card-width);
    align-items: center;
    column-gap: 10px;
  }

  .at-the-helm .turntable { display: contents; }
}

/* LAPTOP. A small card isn't enough here, so the two rows of portraits shrink from their
   full 76 px. They share what's left after the hint and --portrait-offset, which is the height of
   all else, card included. */
@media (761px <= width < 1280px) and (height <= 859px),
  (width >= 1280px) and (759px < height <= 859px) {
  .answer-form {
    --portrait-least: 48px;
    --portrait-offset: 510px; /* This has the card at its smallest. */
    --portrait-height: clamp(
      var(--portrait-least),
      (var(--room) - var(--portrait-offset) - var(--hint-height)) / 2,
      76px
    );
  }

  /* The card and the portraits grow together here, so the card has only half of any new height,
     which makes 0.74 of 1.49. It goes from its least to its most as the room goes from 703 px to
     743, and it stops there to leave the words their column. */
  .at-the-helm {
    --card-most: 250px;
    --card-growth: 0.74;
    --card-offset: 300px;
    --portrait-least: 36px;
    --portrait-offset: 568px; /* This has the actions, and the card halfway between its sizes. */
  }

  .at-the-helm .turn-buttons { grid-column: 1 / -1; }
}

/* SHORT LAPTOP. There's width to spare, so the controls take a wider column, on every screen that
   has them, and the tiles a single row. At the helm, the model's buttons go beside it too, and the
   actions line up under the words about the meeting. */
@media (width >= 1280px) and (height <= 759px) {
  .page { --console-width: 600px; }

  .console .tiles { grid-template-columns: repeat(8, minmax(0, 1fr)); }

  .answer-form { --card-offset: 640px; /* This allows all else 430 px. */ }

  .at-the-helm {
    --card-most: 300px; /* The words and the buttons have the other half of the column. */
    --card-offset: 670px; /* This allows all else 450 px, with the actions. */
  }

  .at-the-helm [role="slider"] { grid-area: 1 / 2 / 3; }

  .at-the-helm .turn-buttons { grid-column: 1; }

  .at-the-helm .choices { grid-column: 2; }
}

/* PHONE. The controls go under the sea. Nothing is fitted to the height, since the page scrolls. */
@media (width <= 760px) {
  /* A control that gets the focus mustn't end up behind the window. */
  :root { scroll-padding-top: max(34dvh, 200px); }

  .report { padding-inline: 12px; }
  .notice { margin-inline: 12px; }

  .masthead {
    gap: 0 12px;
    padding: 4px 12px 8px;
  }

  .masthead [role="tablist"] {
    order: 1;
    width: 100%;
  }

  .masthead h1 { font-size: 1.15rem; }

  .bridge {
    grid-template-columns: minmax(0, 1fr);
    align-content: start;
    gap: 12px;
    padding: 0 12px 16px;
  }

  /* The lights stay in sight while the page scrolls down to the controls. */
  .window {
    top: 0;
    z-index: 1;
    min-height: max(32dvh, 190px);
  }

  .window-top { margin: 8px 12px 0; }

  .caption {
    padding: 12px 8px 6px;
    font-size: 0.9rem;
  }

  /* The button comes after the model, so that nobody answers without seeing it. */
  .answer-form .onward { position: static; }
}

/* PHONE, SIDEWAYS. There's no room under the sea, so the controls go back beside it. They need
   316 px, and from 568 px wide that leaves the sea more than its 192. The 64 px are a masthead of
   one row, and 8 px to spare at the foot. */
@media (568px <= width <= 760px) and (height <= 480px) {
  :root { scroll-padding-top: 0; }

  .masthead { padding-block: 0; }

  .masthead [role="tablist"] {
    order: 0;
    width: auto;
  }

  .bridge { grid-template-columns: minmax(0, 1fr) minmax(316px, 1fr); }

  .window {
    top: 8px;
    min-height: calc(100dvh - 64px - var(--notice-room));
  }
}

/* PHONE, TINY. With no room for the controls beside the sea or under it, the sea scrolls away. The
   title gives up its row, so that the lights are in sight to begin with. The 54 px are what's left
   of the masthead, and 8 px to spare at the foot. */
@media (width <= 567px) and (height <= 359px) {
  :root { scroll-padding-top: 0; }

  .masthead {
    column-gap: 0;
    padding-block: 0;
    min-height: 46px;
  }

  .masthead h1 {
    position: absolute;
    clip-path: inset(50%);
  }

  .masthead [role="tablist"] {
    order: 0;
    width: auto;
  }

  .window {
    position: relative;
    min-height: min(100dvh - 54px, 190px);
  }
}

/* ADJUSTMENTS */

/* Where a notice fits on one line above the sea, it takes no room from the controls. It stops short
   of their column and the 20 px on each side of that. The whole night has to be in sight here, so
   the form keeps 12 px to spare, and 40 more for a touch screen's larger words and buttons. */
@media (width >= 1280px) {
  .page:has(.bridge) > .notice { margin-right: calc(var(--console-width) + 40px); }

  .console { margin-top: calc(-1 * var(--notice-room)); }

  .answer-form { --reserved: calc(12px + var(--touch-room, 0px)); }
}

@media (pointer: coarse) {
  .answer-form { --touch-room: 40px; }
}

/* The legend, the chosen type's description and the hint share a line only in a column of 416 px,
   which takes a window 1300 px wide or a short laptop's. Otherwise the description goes under the
   legend, and the hint is as tall as both. A finger needs that taller button anyway. */
@media (width <= 1279px), (width <= 1299px) and (height >= 760px), (pointer: coarse) {
  .answer-form { --hint-height: 44px; }

  .answer-form .type-choice legend {
    flex-direction: column;
    align-items: stretch;
    justify-content: center;
    gap: 0;
  }
}

/* In a window this low, the way on would hide too much of what's above it. */
@media (height <= 259px) {
  :root { scroll-padding-bottom: 0; }

  .onward { position: static; }
}
