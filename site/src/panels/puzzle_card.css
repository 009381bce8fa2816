.puzzle {
  --tone: var(--sagging);
  display: flex;
  flex-wrap: wrap;
  align-items: center;
  gap: 0.5rem 0.875rem;
  margin-bottom: 0.75rem;
  padding-block: 0.5rem;
  border-color: color-mix(in srgb, var(--tone) 45%, var(--paper));
  background: color-mix(in srgb, var(--tone) 9%, var(--paper));
  transition: background 200ms, border-color 200ms;
}
.puzzle-solved { --tone: var(--reaction) }
.puzzle-altered { --tone: var(--arching) }
.puzzle > :global(svg) { width: 1.5rem; height: 1.5rem; color: var(--tone) }

.words { flex: 1 1 15rem }
.row { --gap: 0.25rem; margin-inline-start: auto }

.messages { display: grid }
.messages p { grid-area: 1 / 1; visibility: hidden }
.messages .shown { visibility: visible }
