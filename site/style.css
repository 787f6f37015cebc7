@import "stet/look";

@palette { color: #3f51c9; gray: cool; buttons: ink }

:root {
  --radius: 8px;
  --mono: ui-monospace, "SF Mono", Menlo, Consolas, "DejaVu Sans Mono", monospace;
}

body { background: light-dark(#f3f4f8, var(--sidebar)) }
