.workspace { display: grid; grid-template-columns: 17.5rem minmax(0, 1fr) 24rem; gap: 1rem; align-items: start; }
.controls, .live { display: grid; gap: 1rem; }
