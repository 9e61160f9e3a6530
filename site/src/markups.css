/* A band over each department's rows, and over the totals, so that a subtotal isn't read as the sum
   of the rows above it. */
.group {
  padding: 0;
  border: 0;
  background: color-mix(in srgb, var(--primary) 14%, var(--sheet));
  box-shadow: inset 0 3px var(--primary);
}

.group th {
  display: table-cell; /* On a phone, where each row is a card, the table would hide it. */
  position: static;
  padding: 0.7rem 0.6rem 0.5rem;
  border: 0;
  background: none;
  color: var(--foreground);
  font-size: 1.1rem;
  font-weight: 800;
  text-align: start;
  white-space: normal;
  overflow-wrap: anywhere;
}

/* It has room for the largest taxable value. */
.basis { min-width: 10em; max-width: 14rem; font-size: 0.88em }

/* One of many billions is set smaller, so that three of them fit in a row. */
.amount { font-size: min(1em, 16em / var(--characters)) }
:is(del, strong) > .amount { white-space: normal } /* "left over" may take the next line. */
