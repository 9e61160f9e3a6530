.logo { width: 2.1rem; height: 2.1rem; flex: none }
.brand span { display: grid; line-height: 1.15; font-weight: 800 }
.brand small { font-size: 0.78rem; font-weight: 400; color: var(--muted-foreground) }

.me {
  display: flex;
  align-items: center;
  gap: 0.5rem;
  margin-inline-start: auto;
  color: inherit;
  font-size: 0.9rem;
  text-decoration: none;
}
