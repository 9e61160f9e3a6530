.people > li { column-gap: 0.7rem }

@media (max-width: 40rem) {
  .people > li > div { flex-basis: 100% }
}
