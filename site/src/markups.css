/* A band over each department's rows, and over the totals, so that a subtotal isn't read as the sum
   of the rows above it. */
.group {
  padding: 0;
  border: 0;
  background: color-mix(in srgb, var(--primary) 14%, var(--sheet));
  box-shadow: inset 0 3px var(--primary);
}

.group th {
  display: table-cell; /* On a phone, where each row is a card, the table would hide it. */
  position: static;
  padding: 0.7rem 0.6rem 0.5rem;
  border: 0;
  background: none;
  color: var(--foreground);
  font-size: 1.1rem;
  font-weight: 800;
  text-align: start;
  white-space: normal;
  overflow-wrap: anywhere;
}

.basis { max-width: 14rem }
