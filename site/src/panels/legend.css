.legend { display: grid; gap: 0.35rem; margin: auto 0 0; padding: 0; color: var(--muted-foreground); font-size: 0.78rem; list-style: none; }
li { display: grid; grid-template-columns: 2.5rem 1fr; align-items: center; gap: 0.5rem; margin: 0; }

.pull {
  height: 0.3rem;
  border-radius: 1rem;
  background: linear-gradient(90deg, hsl(155 85% 40%), hsl(87 85% 40%), hsl(39 85% 40%), hsl(10 85% 40%), hsl(0 85% 40%));
}

.bend { border: 1px solid var(--border); border-radius: 1rem; color: var(--foreground); font-size: 0.66rem; font-weight: 700; text-align: center; }
.mark { justify-self: center; width: 1rem; height: 1rem; border: 2px solid; border-radius: 50%; }
.rubbing { border-color: var(--rubbing); background: #ffb02e44; }
.sharp { border-color: var(--sharp); background: #e0242444; }
