.chart {
  display: grid;
  grid-template: 1.4rem / fit-content(34%) minmax(0, 1fr);
  grid-auto-rows: minmax(2rem, auto);
  column-gap: 0.6rem;
}

/* The two columns share their rows, so a track grows with a name that wraps. The first row is the hours'. */
.names, .tracks { display: grid; grid-template-rows: subgrid }
.names::before, .tracks::before { content: "" }
.names { align-items: center; font-size: 0.93rem }
.names span { padding-block: 0.15rem; line-height: 1.15; overflow-wrap: anywhere }
.tracks { position: relative; overflow: hidden; cursor: pointer }
.track { position: relative; border-top: 1px solid var(--border) }
.hours { position: absolute; inset: 0; container-type: inline-size }

.hours span {
  position: absolute;
  inset-block: 0;
  padding-left: 0.25rem;
  border-left: 1px solid var(--border);
  color: var(--muted-foreground);
  font-size: 0.8rem;
}

@container (max-width: 480px) {
  .hours span:nth-child(even) { color: transparent }
}

.cursor { position: absolute; inset-block: 1.1rem 0; width: 2px; margin-left: -1px; background: var(--foreground); pointer-events: none }

.bar { position: absolute; top: 50%; translate: 0 -50% }
[data-look="job"], [data-look="transit"] { height: 1.5rem; border-radius: 4px; background: var(--stage) }
[data-look="drive"] { height: 0.4rem; background: var(--muted-foreground); box-shadow: inset -1px 0 var(--background) }
[data-look="wait"] { height: 0.8rem; background: repeating-linear-gradient(135deg, var(--muted-foreground) 0 1px, transparent 1px 5px) }
[data-look="out"] { height: 1.5rem; border-radius: 4px; background: var(--border) }
[data-look="stop"] { height: 1.5rem; background: linear-gradient(90deg, var(--background) 2px, transparent 2px 4px, var(--background) 4px) center / 6px 40% no-repeat, var(--foreground) }
[data-look="closure"] { height: 1.5rem; background: repeating-linear-gradient(135deg, #c62828 0 5px, #fff 5px 8px) }

.bar[data-look="job"] {
  overflow: hidden;
  color: var(--on-stage);
  font-size: 0.78rem;
  line-height: 1.5rem;
  text-indent: 0.2rem;
  white-space: nowrap;
  container: bar / inline-size;
}

.initials { display: none }

@container bar (max-width: 48px) {
  .name { display: none }
  .initials { display: inline }
}

.preview { opacity: 0.6 }
.preview[data-look="job"], .preview[data-look="transit"] { outline: 2px dashed var(--foreground); outline-offset: -2px }

.bar.runs-on { border-radius: 4px 0 0 4px; clip-path: polygon(0 0, calc(100% - 6px) 0, 100% 50%, calc(100% - 6px) 100%, 0 100%) }

.legend { --stage: var(--cut); display: flex; flex-wrap: wrap; align-items: center; gap: 0.3rem; color: var(--muted-foreground); font-size: 0.86rem }
.legend i { width: 1.1rem; max-height: 0.8rem; margin-left: 0.4rem }
