.workspace {
  display: grid;
  grid-template:
    "controls live close-up" auto
    "history history close-up" 1fr / 17.5rem minmax(0, 1fr) 24rem;
  gap: 1rem;
  align-items: start;
}
.controls, .live { display: grid; grid-template-columns: minmax(0, 1fr); gap: 1rem; }
.controls { grid-area: controls; }
.live { grid-area: live; }
.history { grid-area: history; }

/* The inspector stays in view beside the ledger, whose rows open in it. */
.close-up { grid-area: close-up; position: sticky; top: 1rem; }
.close-up > :global(.panel) { max-height: calc(100dvh - 2rem); overflow-y: auto; }
