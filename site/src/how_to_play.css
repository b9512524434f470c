.steps {
  display: grid;
  grid-template-columns: repeat(auto-fit, minmax(min(14rem, 100%), 1fr));
  gap: 1.25rem 2rem;
  margin-top: 1.75rem;
  padding: 0;
  list-style: none;
  counter-reset: step;
}

.steps li { margin: 0; counter-increment: step }
.steps h2 { margin: 0 0 0.3rem; font-size: 1.05rem }
.steps p { color: var(--muted-foreground) }

.steps h2::before {
  content: counter(step);
  margin-inline-end: 0.5rem;
  color: var(--primary-text);
  font: 700 1.5rem var(--font-heading);
}

.topics { display: grid; grid-template-columns: repeat(auto-fit, minmax(min(18rem, 100%), 1fr)); gap: 1.25rem 2rem }
.topics h3 { margin: 0 0 0.3rem; font-size: 0.95rem }
.topics p { color: var(--muted-foreground) }

.card { padding: 0.9rem }
