.leaf {
  display: grid;
  flex: none;
  align-self: start;
  width: 2.9rem;
  overflow: hidden;
  border: 1px solid var(--border);
  border-radius: 8px;
  background: var(--card);
  text-align: center;
}

small {
  margin: 0;
  padding-block: 1px;
  background: var(--quiet-fill);
  color: var(--foreground);
  font-size: 0.65rem;
  font-weight: 700;
  letter-spacing: 0.05em;
}
.near small { background: var(--overspent); color: var(--background) }

b { font-size: 1.1rem; line-height: 1.6 }
.year { margin-top: -0.2rem; padding-bottom: 2px; font-size: 0.7rem }
