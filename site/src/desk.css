.desk {
  position: sticky;
  bottom: 0;
  display: flex;
  align-items: center;
  gap: 0.4rem 1rem;
  padding: 0.5rem 1.25rem;
  border-top: 3px double #8a6a35;
  background: var(--walnut);
  color: var(--paper);
}

/* It has room for its longest remark, so that the chart doesn't jump when the clerk speaks. */
.clerk { flex: 1; min-height: 4.1rem; margin: 0; font-size: 1.05rem; line-height: 1.3 }

.clerk b {
  display: block;
  color: var(--brass);
  font-size: 0.75rem;
  letter-spacing: 0.14em;
  text-transform: uppercase;
}

.tools { display: flex; gap: 0.4rem }

@media (width < 700px) {
  .desk { flex-direction: column; align-items: stretch; padding-inline: 0.75rem }
  .clerk { flex: none; font-size: 0.95rem }
  .tools button { flex: 1 1 auto; padding-inline: 0.3rem }
}
