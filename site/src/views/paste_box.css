.paste-box { display: flex; flex-direction: column; gap: 0.6rem; min-width: 0 }
.reading { display: grid; gap: 0.5rem; overflow-wrap: anywhere }

textarea {
  field-sizing: fixed;
  width: 100%;
  height: 11rem;
  font: 0.82rem/1.6 ui-monospace, Menlo, Consolas, monospace;
}
