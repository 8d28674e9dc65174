ol {
  display: grid;
  grid-template-columns: repeat(auto-fill, minmax(8.5rem, 1fr));
  gap: 0.5rem;
  padding: 0;
  list-style: none;
}

li { margin: 0; }

.plain {
  display: grid;
  justify-items: center;
  gap: 0.1rem;
  width: 100%;
  padding: 0.6rem 0.3rem;
  border: 1px solid var(--border);
  border-radius: var(--radius);
  background: var(--background);
}

.plain:is(:hover, [aria-current="true"]) { border-color: var(--primary); }
