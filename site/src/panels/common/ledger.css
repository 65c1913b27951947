.ledger { --tone: var(--muted-foreground); break-inside: avoid; }
#explained { --tone: var(--crack); }
#unexplained { --tone: var(--stray); }
#missing { --tone: var(--missing); }

.ledger h3 { padding-bottom: 0.25rem; border-bottom: 2px solid var(--tone); }
.ledger ul { margin: 0; padding: 0; list-style: none; }

.ledger li {
  display: grid;
  grid-template-columns: minmax(0, 2fr) minmax(0, 3fr);
  gap: 0 1rem;
  margin: 0;
  padding: 0.3rem 0;
  border-bottom: 1px solid var(--rule);
  font-size: 0.93rem;
  overflow-wrap: anywhere;
}

.ledger b { font-weight: 600; }
