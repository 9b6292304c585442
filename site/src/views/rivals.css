.rivals { display: grid; grid-template-columns: repeat(3, minmax(0, 1fr)); gap: 0.6rem; outline: none; }
.rival { display: grid; gap: 0.3rem; padding: 0.6rem 0.75rem; border: 1px solid var(--border); border-radius: 0.5rem; }
.rival > header { display: flex; align-items: center; justify-content: space-between; }
h3 { margin: 0; font-size: 0.9rem; }
.rival :global(label.slider) { grid-template-columns: auto minmax(0, 1fr) 2.2rem; }
.without { font-size: 0.82rem; font-weight: 400; }
.add { height: auto; border: 1px dashed var(--border); background: none; box-shadow: none; }

@media (max-width: 46rem) {
  .rivals { grid-template-columns: minmax(0, 1fr); }
}
