.logo { width: 2.1rem; height: 2.1rem; flex: none }
.brand { min-width: 0 }
.brand span { display: block; overflow: hidden; font-weight: 800; line-height: 1.15; text-overflow: ellipsis; white-space: nowrap }
.brand small { display: block; overflow: hidden; text-overflow: ellipsis; font-size: 0.78rem; font-weight: 400; color: var(--muted-foreground) }

.me {
  display: flex;
  align-items: center;
  gap: 0.5rem;
  margin-inline-start: auto;
  color: inherit;
  font-size: 0.9rem;
  text-decoration: none;
}

.me .name { max-width: 9rem; overflow: hidden; text-overflow: ellipsis; white-space: nowrap }

/* The bar sheds what it can spare as it narrows. On a phone, the nav has the bottom to itself. */
@media (max-width: 78rem) {
  .me .name { display: none }
}

@media (min-width: 45rem) and (max-width: 66rem) {
  nav a { font-size: 0.92rem }
  nav :global(svg) { display: none }
}
