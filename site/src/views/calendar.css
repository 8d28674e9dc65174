h3 {
  display: flex;
  align-items: baseline;
  justify-content: space-between;
  margin-bottom: 0.4rem;
  font: 600 0.85rem var(--font-sans);
}

small { font-weight: 400; color: var(--muted-foreground); }

ol { display: grid; grid-template-columns: repeat(6, 1fr); gap: 0.35rem; padding: 0; list-style: none; }

li {
  position: relative;
  display: grid;
  grid-template-rows: auto 1.4rem 1rem;
  margin: 0;
  border-radius: 7px;
  background: var(--card);
  text-align: center;
}

li[aria-current="true"] { outline: 2px solid rgb(96 176 255); outline-offset: 1px; }
.ahead { outline: 2px dashed rgb(96 176 255); outline-offset: 1px; background: #1d4272; }

.month { border-radius: 7px 7px 0 0; background: var(--border); font-size: 0.78rem; font-weight: 600; }
.promised .month { background: var(--friend); color: var(--background); }
.past .month { opacity: 0.65; }

.shower {
  display: flex;
  align-items: center;
  justify-content: center;
  gap: 0.2rem;
  color: var(--friend, var(--muted-foreground));
  font-weight: 600;
}

.nudged { place-self: center; padding: 3px; border-radius: 50%; background: white; }
.planned { color: var(--primary); font-size: 0.72rem; font-style: italic; line-height: 1.1; }
.idle { color: var(--muted-foreground); text-decoration: line-through; }

button { position: absolute; inset: 0; display: grid; place-content: center; width: 100%; border-radius: 7px; opacity: 0; }
button:is(:hover, :focus-visible) { background: rgb(255 255 255 / 0.1); opacity: 1; }
.past button:is(:hover, :focus-visible) { background: rgb(41 48 88 / 0.9); }
