.measurements { width: min(44rem, 100% - 2rem); font-size: 0.9rem; }
h2 { outline: none; }

.beside { display: grid; grid-template-columns: repeat(2, minmax(0, 1fr)); gap: 1rem 1.25rem; }
.entry { --code-min-height: min(24rem, 45dvh); --code-max-height: min(24rem, 45dvh); }
.guide p, dl { margin: 0; }
dl { display: block; }
dt { margin-top: 0.7rem; }
dd { margin: 0.15rem 0 0; color: var(--muted-foreground); }
code { white-space: nowrap; }

/* The buttons and any mistake stay in view while the guide is scrolled. */
footer { position: sticky; bottom: 0; flex-wrap: wrap; background: inherit; }
[role="alert"] { flex: 1 0 100%; }
.alert { margin: 0; }
.alert + .alert { margin-top: 0.5rem; }

@media (width < 40rem) {
  .beside { grid-template-columns: minmax(0, 1fr); }
  .entry { --code-min-height: 32dvh; --code-max-height: 32dvh; }
}
