.call-bar {
  display: flex;
  flex-wrap: wrap;
  align-items: center;
  gap: 4px 16px;
  margin-bottom: 14px;
  padding: 8px 16px;
  border: 1px solid var(--test);
  border-radius: 12px;
  background: var(--panel);
}

strong { color: var(--test) }
