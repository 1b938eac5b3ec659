.watched { display: grid; gap: 6px; max-width: 720px; margin-bottom: 20px }
small { color: var(--muted-foreground) }
