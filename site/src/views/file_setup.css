.file-columns, .settings { display: grid; grid-template-columns: repeat(auto-fill, minmax(12rem, 1fr)); gap: 0.75rem }

.file-column {
  display: grid;
  gap: 0.4rem;
  align-content: start;
  padding: 0.75rem;
  border-top: 3px solid var(--primary);
  background: var(--desk);
  overflow-wrap: anywhere;
}

.file-column.ignored { border-color: var(--border); color: var(--muted-foreground) }
.file-column.flagged { border-color: var(--flag-fill); background: var(--flag-wash); color: inherit }
.flagged .unread-times { color: var(--flag); font-weight: 600 }
