@import "stet/look";

@palette { color: #f0c36d; gray: cool }

/* The page is always dark, since a bright screen would drown the lamps. */
:root {
  color-scheme: dark;
  --font-heading: "Iowan Old Style", "Palatino Linotype", Palatino, Georgia, "Liberation Serif", serif;
  --radius: 10px;
  --background: #0b1320;
  --card: #101b2c;
  --popover: #101b2c;
  --night: #020409;
  --tile: #2a4060;
  --tile-hover: #38547c;
  --line: #263853;
  --brass: #f0c36d;
  --right: #7fe0b4;
  --wrong: #ffa08c;
}
