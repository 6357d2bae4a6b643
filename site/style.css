@import "stet/look";

@palette { color: #f2b84b; gray: neutral }

/* The page is a cutting mat, so it's dark whatever the device prefers. */
:root, .page {
  --mat: #12302f;
  --background: var(--mat);
  --foreground: #f4f0e4;
  --muted-foreground: #a9c7c1;
  --card: #183b39;
  --popover: #183b39;
  --muted: #0d2524;
  --accent: #25504d;
  --secondary: #25504d;
  --border: #2f5a56;
  --font-heading: "Iowan Old Style", "Palatino Linotype", Palatino, Georgia, serif;
  --gutter: clamp(12px, 2.5vw, 32px);
}

#strip {
  display: block;
  width: 100%;
  height: clamp(170px, 27vh, 280px);
  touch-action: none;
  cursor: crosshair;
}
