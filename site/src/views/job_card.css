/* Each answer is a box that's large enough for a thumb. */
.question { display: grid; grid-template-columns: 1fr 1fr; gap: 8px; }

.question label {
  padding: 12px;
  border: 1px solid var(--border);
  border-radius: var(--radius);
}

.question label:has(:checked) { border-color: var(--primary); }
