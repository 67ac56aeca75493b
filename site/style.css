@import "stet/look";
@import "./phones.css";

@palette { color: #e2b04a; gray: cool }

:root {
  color-scheme: dark;
  scrollbar-gutter: stable; /* A scroll bar that comes or goes mustn't resize the safe. */
  background: #060a18;
  --font-heading: "Iowan Old Style", "Palatino Linotype", Palatino, Georgia, "Liberation Serif", serif;
  --radius: 10px;
  --night: #0a1226;
  --gold: #e9bb58;
  --gold-light: #ffe9a8;
  --gold-dark: #7a5413;
  --mist: #b4c3de;
  --blueprint: #7fd4ff;
  --hairline: #a9dcff2e;
  --click-time: 110ms;
  --plan-row: 1.75rem;
  --case-height: max(26rem, 100svh - 5.25rem);
}

body {
  min-height: 100dvh;
  background: radial-gradient(120% 90% at 30% 25%, #182a52, var(--night) 65%, #060a18) no-repeat #060a18;
}

h1, h2, h3 { margin: 0; font-family: var(--font-heading); font-weight: 500; letter-spacing: normal }

:where(button, .button):where(:not(.primary, .ghost)) { border: 1px solid var(--hairline); background: #a9dcff14 }
:where(button, .button):where(:not(.primary, :disabled):hover) { background: #a9dcff2b }

dialog { border: 1px solid var(--hairline); background: #101c3a }

/* The dial's color comes first, and then one for each wheel. */
.tint-0 { --tint: var(--gold) }
.tint-1 { --tint: #5fd6f2 }
.tint-2 { --tint: #ff8fb1 }
.tint-3 { --tint: #7be8a6 }
.tint-4 { --tint: #b79cff }
.tint-5 { --tint: #ff9c6b }
.tint-6 { --tint: #7ea6ff }
.tint-7 { --tint: #dbe6ee }

@media (pointer: coarse) {
  :root { --plan-row: 2.25rem }
}

@media (prefers-reduced-motion: reduce) {
  :root { --click-time: 0s }
}
