.banner { display: flex; align-items: center; justify-content: space-between; gap: 10px 28px; min-height: 78px; }
.title { display: flex; flex-wrap: wrap; align-items: baseline; gap: 0 14px; }
h1 { margin: 0; color: var(--headline, inherit); font-size: 1.5rem; }
.note { color: var(--muted-foreground); font-size: 0.9rem; }
.story { max-width: 58rem; margin: 2px 0 0; line-height: 1.4; }
.actions { display: flex; flex: none; flex-wrap: wrap; gap: 8px; }

@media (width < 960px) {
  .banner { flex-direction: column; align-items: stretch; }
}
