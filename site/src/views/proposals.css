.proposals { width: 54rem; max-width: calc(100vw - 1.5rem); background: var(--paper) }
.proposals > p { margin: 0 }
.choices { display: grid; grid-template-columns: repeat(auto-fill, minmax(220px, 1fr)); gap: 0.75rem; margin-top: 0.75rem }

.choice {
  display: flex;
  flex-direction: column;
  align-items: start;
  justify-content: start;
  gap: 0.25rem;
  height: auto;
  padding: 0.75rem;
  border: 1px solid var(--border);
  border-radius: 8px;
  text-align: start;
  white-space: normal;
}

.choice:hover { border-color: var(--chalk) }
.choice svg { width: 100%; height: auto }
