.entry { display: flex; align-items: center; gap: 0.5rem }

/* On a phone or on paper, a value goes under its readings, so that more columns fit. */
@media (max-width: 40rem), print {
  .entry { flex-direction: column; align-items: start; gap: 0; padding-block: 0.25rem }
}

@media screen and (max-width: 40rem) {
  .entry :global(.reading + .amount) { padding-inline-start: 0.5rem; font-size: 0.75rem }
}
