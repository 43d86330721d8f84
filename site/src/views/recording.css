.recording { display: grid; grid-template-columns: minmax(0, 1fr); gap: 0.8rem; max-width: none }
.subject { max-width: 22rem }
.recording :global(.candidates) { max-width: 46rem; max-height: 19rem }
.recording :global(.candidates) input { width: 5rem; height: 1.8rem; min-height: 0 }
fieldset { display: flex; gap: 0.3rem 1.5rem; margin: 0; padding: 0; border: 0 }
.details { display: flex; flex-wrap: wrap; align-items: end; gap: 0.8rem }
.details label { flex: 1 1 10rem }
.details .note { flex: 3 1 14rem }
.details input { max-width: none }

@media print {
  .recording { display: none }
}
