.controls {
  display: flex;
  flex-wrap: wrap;
  align-items: end;
  gap: 0.75rem 1.25rem;
  padding: 0.625rem 1rem 0.75rem;
  border-top: 1px solid var(--border);
}

label { flex: 1 1 14rem; max-width: 22rem; margin: 0; }
select { width: 100%; }

.shift { display: grid; flex: 3 1 17rem; grid-template-columns: auto 1fr auto; align-items: center; gap: 0.375rem; }
.caption { display: flex; grid-column: 1 / -1; align-items: baseline; justify-content: space-between; gap: 0.5rem; font-weight: 500; }
.fitting { color: var(--muted-foreground); font-weight: 400; }

/* The rail stops half a thumb short of each end, as the thumb's middle does. */
.track { position: relative; height: 2rem; margin-inline: 9px; background: linear-gradient(var(--border), var(--border)) center / 100% 6px no-repeat; }
.band { position: absolute; top: calc(50% - 3px); height: 6px; min-width: 3px; background: var(--good); }
input { position: absolute; inset: 0 -9px; width: calc(100% + 18px); max-width: none; height: 100%; margin: 0; padding: 0; border: 0; background: none; appearance: none; cursor: grab; }
input::-webkit-slider-runnable-track { height: 18px; background: none; }
input::-moz-range-track { background: none; }
input::-webkit-slider-thumb { box-sizing: border-box; width: 18px; height: 18px; margin: 0; border: 4px solid var(--foreground); border-radius: 50%; background: var(--card); appearance: none; }
input::-moz-range-thumb { box-sizing: border-box; width: 18px; height: 18px; border: 4px solid var(--foreground); border-radius: 50%; background: var(--card); }
