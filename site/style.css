@import "stet/look";

@palette { color: #ffc85c; gray: cool }

/* It's always night in space, so index.html fixes the page in the dark scheme. */
:root.dark {
  --space: #090b1f;
  --background: #090b1f;
  --card: #13162f;
  --popover: #191d3c;
  --muted: #1b1f40;
  --secondary: #242952;
  --accent: #2c3260;
  --border: #2b305c;
  --foreground: #eeeefc;
  --muted-foreground: #a9aed6;
  --gold: #ffc85c;
  --rival: #c4cbff;
  --ink: #39338c;
  --radius: 10px;
  --font-heading: "Iowan Old Style", Palatino, "Palatino Linotype", Georgia, serif;
}

/* Two tiles of stars, whose sizes share no factor, so the sky doesn't visibly repeat. */
body {
  background:
    radial-gradient(1px 1px at 30px 50px, #fffa, transparent) 0 0 / 197px 263px,
    radial-gradient(1.6px 1.6px at 110px 20px, #bcf9, transparent) 0 0 / 353px 311px,
    radial-gradient(60rem 40rem at 48% 24rem, #221a55, transparent) no-repeat,
    var(--space);
}

h2, h3 { font-family: var(--font-heading) }

.panel {
  display: flex;
  flex-direction: column;
  gap: 0.5rem;
  min-width: 0;
  padding: 0.85rem;
  border: 1px solid var(--border);
  border-radius: 14px;
  background: var(--card);
}

.panel h2 { margin: 0; font-size: 1.15rem }

.good-shell { --good: #ff9db5 }
.good-ember { --good: #ff7148 }
.good-frost { --good: #a5ecff }
.good-cog { --good: #d49a55 }
.good-spore { --good: #a3e354 }
.good-eye { --good: #f272e6 }
.good-spark { --good: #ffe34f }
.good-tear { --good: #58a2ff }
.good-stone { --good: #b195ff }
.good-egg { --good: #fff1d2 }
.good-feather { --good: #2fd6b0 }
.good-bone { --good: #a8b0bf }

@media (prefers-reduced-motion: reduce) {
  * { animation: none !important; transition: none !important }
}
