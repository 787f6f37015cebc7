.picker { width: 44rem; overflow-wrap: anywhere }
.choice { display: grid; padding-block: 0.15rem }
.choice small { color: var(--muted-foreground) }
