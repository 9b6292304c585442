.workspace {
  display: grid;
  grid-template:
    "controls live close-up" auto
    "comparison comparison close-up" auto
    "history history close-up" 1fr / 17.5rem minmax(0, 1fr) 24rem;
  gap: 1rem;
  align-items: start;
}
.controls, .live { display: grid; grid-template-columns: minmax(0, 1fr); gap: 1rem; }
.controls { grid-area: controls; }
.live { grid-area: live; }
.comparison { grid-area: comparison; }
.history { grid-area: history; }

/* The inspector stays in view beside the trial and the ledger, whose cases open in it. */
.close-up { grid-area: close-up; position: sticky; top: 4.75rem; }
.close-up > :global(.panel) { max-height: calc(100dvh - 5.75rem); overflow-y: auto; }

@media (max-width: 87rem) {
  .workspace { grid-template-columns: 17.25rem minmax(0, 1fr) 21.5rem; gap: 0.75rem; }
  .controls, .live { gap: 0.75rem; }
}

@media (max-width: 76rem) {
  .workspace { grid-template: "controls live" "close-up close-up" "comparison comparison" "history history" / 17.25rem minmax(0, 1fr); }
  .close-up { position: static; }
  .close-up > :global(.panel) { max-height: none; }
}

/* In one column, the services come just before the applicants that they affect. */
@media (max-width: 46rem) {
  .workspace { display: flex; flex-direction: column; align-items: stretch; }
  .controls, .live { display: contents; }
  .controls > :global(:first-child) { order: -3; }
  .live > :global(:first-child) { order: -2; }
  .close-up, .live > :global(:last-child) { order: -1; }
}
