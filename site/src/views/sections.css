.updating {
  position: fixed;
  z-index: 5;
  inset: 64px auto auto 50%;
  display: flex;
  align-items: center;
  gap: 8px;
  margin: 0;
  padding: 6px 14px;
  border: 1px solid var(--border);
  border-radius: 99px;
  background: var(--popover);
  translate: -50%;
}
