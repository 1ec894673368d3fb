.verdict {
  --tone: var(--muted-foreground);
  display: grid;
  gap: 0.6rem;
  align-content: space-between;
  min-height: 9.2rem;
  padding: 0.8rem 1rem;
  border-radius: 12px;
  background: color-mix(in oklab, var(--tone) 11%, transparent);
}

.solved { --tone: var(--success-ink) }
.stopped { --tone: var(--fault) }

h2 { display: flex; align-items: center; gap: 0.45rem; color: var(--tone); font: 700 1.35rem/1.2 var(--font-heading) }
p { margin: 0.25rem 0 0 }
