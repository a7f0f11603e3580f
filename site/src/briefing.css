section.paper { gap: 4px; padding-block: 10px 14px; font-size: 0.92rem }
header button { color: var(--faded) }

section .tip:not(:empty) {
  margin-top: 4px;
  padding: 6px 12px;
  border-radius: 8px;
  color: #123f4a;
  background: #d9ebe6;
  font-weight: 600;
}

/* The room that's kept for the tip stops the pipe from moving as the words change. */
.coaching { display: flex; align-items: center; box-sizing: content-box; min-height: 2lh }
