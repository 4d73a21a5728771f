/* The form can be taller than the screen, and a refusal mustn't be left below it. */
.long-form :global(.alert) { position: sticky; bottom: 0 }
