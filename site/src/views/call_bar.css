.call-bar {
  display: grid;
  grid-template-columns: auto 1fr auto;
  align-items: center;
  gap: 4px 16px;
  margin-bottom: 14px;
  padding: 8px 16px;
  border: 1px solid var(--test);
  border-radius: 12px;
  background: var(--panel);
}

strong { color: var(--test) }
.time-left { white-space: nowrap }

@media (max-width: 760px) {
  .call-bar { grid-template-columns: 1fr auto }
  .time-left { display: block }
  .hint { grid-area: 2 / 1 / 3 / 3 }
}
