header { display: flex; flex-wrap: wrap; align-items: start; justify-content: space-between; gap: 0.75rem }
hgroup { max-width: 42rem }
p, h3 { margin: 0 }
h3 { display: flex; align-items: center; gap: 0.5rem; font-size: 1rem; overflow-wrap: anywhere }

.errand { display: grid; gap: 0.7rem; padding: 1rem; border: 1px solid var(--border); border-radius: 10px; background: var(--card) }

ol {
  display: grid;
  grid-template-columns: repeat(auto-fit, minmax(min(100%, 15rem), 1fr));
  gap: 0.6rem;
  margin: 0;
  padding: 0;
  list-style: none;
}

li { display: grid; align-content: start; gap: 0.25rem; margin: 0; padding: 0.7rem 0.8rem; border-radius: 8px; background: var(--background) }
li p, .size { font-size: 0.8rem }
