h2 { outline: none; }
ul { display: grid; gap: 0.8rem; padding: 0; list-style: none; }
li { display: flex; align-items: center; gap: 1rem; margin: 0; color: var(--muted-foreground); }
li p { margin: 0; }
strong { color: var(--foreground); }

.mark {
  display: grid;
  flex: none;
  place-content: center;
  width: 2.6rem;
  height: 2.6rem;
  border-radius: 50%;
  font-weight: 700;
}

.dust { background: rgb(232 240 255); box-shadow: 0 0 14px rgb(232 240 255 / 0.4); color: var(--background); }
.crossing { border: 1.5px solid; color: rgb(96 176 255); font-size: 0.85rem; }
.ring { border: 2.5px dashed var(--friend); }
.giant { background: repeating-linear-gradient(170deg, rgb(240 184 128) 0 6px, rgb(196 106 62) 6px 10px); }
.ahead { border: 2px dashed rgb(96 176 255); border-radius: 7px; color: var(--foreground); font-size: 0.85rem; }
.idle { font-size: 0.8rem; font-style: italic; font-weight: 400; text-decoration: line-through; }
