@import "stet/look";
@import "./src/art/paints.css";

@palette { color: #dcb35c; gray: warm }

:root {
  --font-size: 16px;
  --font-heading: "Iowan Old Style", "Palatino Linotype", Palatino, Georgia, "Liberation Serif", serif;
  --brass: #dcb35c;
  --brass-dark: #8c6a26;
  --night: #0d1f1e;
}

/* The page always asks for the dark scheme, which here is the building's paneling. */
:root:has(.dark) {
  --foreground: #f6eeda;
  --background: var(--night);
  --card: #132c2a;
  --popover: #132c2a;
  --muted: #17332f;
  --secondary: #1f433f;
  --accent: #1f433f;
  --muted-foreground: #adc2b9;
  --border: #2c4d48;
}

.building {
  min-height: 100dvh;
  color: var(--foreground);
  background:
    radial-gradient(70rem 44rem at 62% 12rem, #2c5f5655, transparent 70%),
    repeating-linear-gradient(90deg, transparent 0 94px, #ffffff07 94px 96px),
    var(--night);
}

h1, h2 { margin: 0; font-family: var(--font-heading); font-weight: 500; line-height: 1.08; letter-spacing: -0.01em; text-wrap: balance; }
p { margin: 0; }

.eyebrow { color: var(--brass); font-size: 0.78rem; font-weight: 600; letter-spacing: 0.16em; text-transform: uppercase; }
.lead { color: var(--muted-foreground); font-size: 1.08rem; line-height: 1.55; }
.note { max-width: 52rem; color: var(--muted-foreground); font-size: 0.9rem; }

.segmented { background: var(--muted); }
.segmented [aria-pressed="true"] { background: var(--foreground); color: var(--night); }

/* The one button on each screen that moves the ride on. */
button.call {
  height: auto;
  min-width: min(14rem, 100%);
  min-height: 3.1rem;
  padding-inline: 1.75rem;
  border-radius: 2rem;
  background: var(--brass);
  color: #241a05;
  font-size: 1.05rem;
  font-weight: 600;
  white-space: normal;

  &:hover { background: #ecc873; }
  &[aria-disabled="true"] { background: var(--muted); color: var(--muted-foreground); opacity: 1; }
}

/* One color always means too wide or imagined, and the other too tight or lost. */
.outward { --lean: #ff8cb8; color: var(--lean); }
.inward { --lean: #72c6ff; color: var(--lean); }
.level { --lean: var(--foreground); color: var(--lean); }
