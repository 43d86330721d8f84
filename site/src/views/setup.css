.setup { display: grid; gap: 1.25rem; max-width: none }
.boxes { display: grid; grid-template-columns: repeat(auto-fit, minmax(min(22rem, 100%), 1fr)); gap: 1.25rem }
.settings { display: flex; flex-wrap: wrap; gap: 1rem; align-items: start }
.title { flex: 0 1 22rem }
.mark { width: 9rem }
