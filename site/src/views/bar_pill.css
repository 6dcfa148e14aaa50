.bar { padding: 0.2rem 0.75rem; border-radius: 1rem; background: var(--foreground); color: var(--background) }
