.name-tag {
  padding: 0.05em 0.5em;
  border-radius: 1em;
  background-color: #d5dade;
  color: var(--ink);
  font-weight: 700;
  white-space: nowrap;

  /* Its color says which parts its robot made. */
  forced-color-adjust: none;
}
