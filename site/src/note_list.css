section { --input: #6e70a8; --muted-foreground: #a9abd6 }
section :global(th), section :global(th button) { color: var(--lamplight) }
