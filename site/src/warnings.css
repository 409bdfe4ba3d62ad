/* Two warnings share a line where there's room, so that they take no more height than one. */
.warnings { display: flex; flex-wrap: wrap; gap: 0.4rem 0.7rem; }
.warnings .alert { display: flex; flex: auto; align-items: center; justify-content: space-between; gap: 0.7rem; padding-block: 0.25rem; }
.warnings button { flex: none; }

/* In a short window the child's and the chores' pictures make room for a warning. */
.warnings ~ :global(main) { --least-scene: 8.5rem; --warning-height: 3.5rem; }
