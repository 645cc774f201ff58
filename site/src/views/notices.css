.notice {
  display: grid;
  place-content: center;
  justify-items: center;
  gap: 0.75rem;
  min-height: 18rem;
  padding: 2rem;
  text-align: center;
}

.notice h2 { margin: 0; font-size: 1.2rem }

p { max-width: 32rem; margin: 0; color: var(--muted-foreground); overflow-wrap: anywhere }

.reason { color: var(--destructive) }
