/* The height is fixed, or selecting a block would move the calendar under the pointer. */
.inspector { display: flex; align-items: center; gap: 8px; height: 40px; margin-top: -6px; outline: none }
.inspector:focus-visible { border-radius: 8px; outline: 2px solid var(--ring) }

.hint { color: var(--muted-foreground); line-height: 1.3 }
.hint b { color: var(--foreground) }

strong { flex: 1; overflow: hidden; color: var(--shot); text-overflow: ellipsis; white-space: nowrap }
button { flex: none }

.stepper { display: flex; align-items: center; border: 1px solid var(--edge); border-radius: 8px; background: var(--well) }
output { min-width: 76px; font-size: 13px; text-align: center; white-space: nowrap }

@media (max-width: 860px) {
  .inspector { flex-wrap: wrap; align-content: center; gap: 4px 6px; height: 124px }
  strong { flex-basis: 100% }
}
