.steps { display: grid; margin: 0; padding: 0; list-style: none; counter-reset: step }
.steps li { position: relative; display: grid; padding-block-end: 1rem; padding-inline-start: 2.25rem }
.steps li:last-child { padding-block-end: 0 }
.steps small { color: var(--muted-foreground) }

/* Each step has its number in a circle, and a line down to the next. */
.steps li::before {
  counter-increment: step;
  content: counter(step);
  position: absolute;
  inset-inline-start: 0;
  display: grid;
  place-items: center;
  width: 1.5rem;
  height: 1.5rem;
  border-radius: 50%;
  background: var(--secondary);
  font-size: 0.75rem;
}

.steps li:not(:last-child)::after {
  content: "";
  position: absolute;
  inset-block: 1.75rem 0.25rem;
  inset-inline-start: 0.72rem;
  border-inline-start: 1px solid var(--border);
}

.steps .used { font-weight: 600 }
.steps .used small { color: var(--primary-text) }
.steps li.used::before { background: var(--primary); color: var(--primary-foreground) }

.group-notice p { max-width: none }
