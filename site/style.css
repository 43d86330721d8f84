@import "stet/look";

@palette { color: #f2b01e; gray: warm }

:root {
  --hi-vis: #f2b01e;
  --font-size: 15px;
}

body { background: var(--sidebar) }
