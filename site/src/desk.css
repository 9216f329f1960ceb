.desk {
  position: sticky;
  bottom: 0;
  display: grid;
  grid-template: "speaker tools" auto "remark tools" auto / minmax(0, 1fr) auto;
  align-items: center;
  gap: 0.1rem 1rem;
  padding: 0.5rem 1.25rem;
  border-top: 3px double #8a6a35;
  background: var(--walnut);
  color: var(--paper);
}

.speaker { grid-area: speaker; align-self: end; color: var(--brass) }
.speaker b { padding: 0.1em 0.5em; border-radius: 3px; background: var(--brass); color: var(--ink); white-space: nowrap }

/* There's room for all but a long explanation, so that the chart doesn't jump when the clerk speaks. */
.remark { grid-area: remark; min-height: 2lh; margin: 0; font-size: 1.05rem; line-height: 1.3 }

.met-count { display: none; grid-area: count; margin: 0; color: var(--brass); font-size: 0.95rem; font-weight: 700; line-height: 1.1; font-variant-numeric: lining-nums }

/* Undo and Redo have to stay under the finger. So they keep to the desk's bottom right corner, and
   share no room with the buttons that come and go. */
.tools { grid-area: tools; align-self: end; display: grid; grid-template-columns: auto auto; align-items: end; gap: 0.4rem }
.help, .steps { display: flex; gap: inherit }
.help { flex-wrap: wrap }

@media (width < 1700px) {
  .desk { grid-template-areas: "remark remark" "speaker tools" }
  .speaker { align-self: center }
  .remark { align-content: center }
  .tools button { min-height: 1.9rem; padding-block: 0 }
}

@media (width < 1000px) {
  .desk { grid-template: "remark remark remark" "speaker count tools" / minmax(0, 1fr) auto auto }
  .met-count { display: block }
}

/* A case that's won over par has six buttons. */
@media (width < 1100px) {
  .tools button { padding-inline: 0.6rem }
  .tools :global(svg) { display: none }
}

@media (width < 700px) {
  .desk { grid-template: "speaker count" "remark remark" "tools tools" / minmax(0, 1fr) auto; padding: 0.3rem 0.75rem 0.5rem }
  .remark { min-height: 3lh; font-size: 0.95rem }
  .tools { grid-template-columns: 1fr 1fr }
  .tools button { flex: 1 1 auto; min-height: 2.4rem; padding-inline: 0.3rem }
}

@media (width < 400px) {
  .tools { gap: 0.2rem }
  .tools button { padding-inline: 0.15rem; font-size: 0.85rem }
}
