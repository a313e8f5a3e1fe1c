@import "stet/look";

@palette { color: #6cb8ff; gray: cool }

/* Amber is kept for trouble, so no class has a color near it. */
:root {
  --font-size: 14px;
  --font-heading: "Iowan Old Style", "Palatino Linotype", Palatino, Georgia, serif;
  --night: #0a111c;
  --panel: #0f1826;
  --raised: #172234;
  --rule: #26344a;
  --chalk: #e9eef6;
  --mist: #9cabc2;
  --amber: #ffb43a;
  --fine: #7fe0b0;
  --rain: #8cc4ff;
}

[data-class="fifth"] { --class: #4fdbe8 }
[data-class="tenth"] { --class: #9fe66f }
[data-class="twenty_fifth"] { --class: #bda0ff }
[data-class="fortieth"] { --class: #73a5ff }
[data-class="fiftieth"] { --class: #ff8fc2 }
[data-class="sixtieth"] { --class: #f4f1ea }

@media screen {
  body { background: var(--night) }
  tr { --row-background: transparent }

  :root, .dark {
    --background: var(--panel);
    --foreground: var(--chalk);
    --card: var(--raised);
    --popover: var(--raised);
    --muted: var(--raised);
    --muted-foreground: var(--mist);
    --secondary: var(--rule);
    --accent: var(--rule);
    --border: var(--rule);
  }
}

.tag { padding: .05rem .5rem; border-radius: 1rem; background: var(--class); color: var(--night); font: 700 .82rem/1.45 var(--font-sans) }
