.watched { display: flex; flex: 1; flex-direction: column }

p {
  display: flex;
  flex-wrap: wrap;
  justify-content: center;
  gap: 0 0.5rem;
  padding-block: 0.3rem;
  border-radius: 0 0 10px 10px;
  background: color-mix(in srgb, var(--stage) 40%, var(--background));
  font-size: 0.86rem;
  font-weight: 700;
}

.more { display: flex; align-items: center; gap: 0.1rem }
