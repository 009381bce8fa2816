.editor { display: grid; gap: 0.75rem; font-variant-numeric: tabular-nums }

.segmented { display: flex }
.segmented button { flex: auto; padding-inline: 0.25rem }

.frame { display: grid; grid-template-columns: repeat(3, minmax(0, 1fr)); gap: 0.5rem }
.frame label { margin: 0; font-weight: 650 }

.group { display: grid; gap: 0.3rem; padding-top: 0.625rem; border-top: 1px solid var(--rule); outline: none }
header { display: flex; align-items: center; justify-content: space-between; margin-bottom: 0.125rem }

.part { display: grid; grid-template-columns: 4rem minmax(0, 8fr) minmax(0, 5fr) auto; gap: 0.3rem; align-items: center }

.input { gap: 0.2rem; padding-inline: 0.5rem; font-weight: 400 }
input { width: 100%; min-width: 0; padding-inline: 0; text-align: end }
