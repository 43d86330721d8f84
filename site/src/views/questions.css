.desk { display: grid; grid-template-columns: 16.5rem minmax(0, 1fr); gap: 1.5rem; align-items: start }
.case { display: grid; grid-template-columns: minmax(0, 1fr); gap: 1.25rem; outline: none }

@media (max-width: 60rem) {
  .desk { grid-template-columns: minmax(0, 1fr); gap: 1rem }
}
