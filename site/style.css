@import "stet/look";

/* Potash ore is salmon pink. */
@palette { color: #c8431f; gray: warm }

:root {
  --font-size: 14px;
  --radius: 8px;
  --cut: #f4805e;
  --secure: #62b4f0;
  --extend: #e9c64f;
  --on-stage: #1d1512;
  --rock: #1f1815;
  --well: color-mix(in srgb, var(--foreground) 4%, var(--background));
}

/* Anything that belongs to a stage of the cycle takes its color from --stage. */
[data-stage="cut"] { --stage: var(--cut) }
[data-stage="secure"] { --stage: var(--secure) }
[data-stage="extend"] { --stage: var(--extend) }

body { font-variant-numeric: tabular-nums }

.panel {
  display: grid;
  grid-template-columns: minmax(0, 1fr);
  align-content: start;
  gap: 0.6rem;
}

.panel > header {
  display: flex;
  flex-wrap: wrap;
  align-items: center;
  justify-content: space-between;
  gap: 0.25rem 1rem;
}

.panel h2 { margin: 0; font-size: 1.1rem }
.panel p { margin: 0 }
