aside { margin: 0.75rem 0 0.75rem 0.75rem; padding-top: 0.3rem }
.fields { display: grid; grid-template-columns: repeat(auto-fit, minmax(220px, 1fr)); gap: 1rem 2rem; margin: 0; padding: 0.5rem 0 }
fieldset { display: grid; align-content: start; gap: 0.3rem; margin: 0; padding: 0; border: 0; outline: 0 }
legend { margin-bottom: 0.3rem; padding: 0; font-weight: 600 }

/* The number fields come from another file, so these reach them by :global. */
aside :global(label), .turn { display: grid; grid-template-columns: 1fr 92px; align-items: center; gap: 0.4rem; margin: 0; font-weight: 400; line-height: 1.2 }
.turn { grid-template-columns: 1fr auto 92px }
[role="switch"] { grid-area: 1 / 2 }
aside :global(input:not([role="switch"])), select { grid-column: auto; width: 100%; min-width: 0; font-variant-numeric: tabular-nums }
aside :global(input:invalid) { border-color: var(--fault) }

@media screen and (min-width: 1001px) {
  aside { position: sticky; top: 0.75rem; max-height: calc(100dvh - 1.5rem); overflow-y: auto }
}

@media screen and (max-width: 1000px) {
  aside { margin: 0 }
}
