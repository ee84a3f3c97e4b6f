.import { width: 42rem; max-width: calc(100vw - 2rem); }

.preview { overflow-wrap: anywhere; }

textarea {
  width: 100%;
  height: 12rem;
  font: 0.8rem/1.5 ui-monospace, "DejaVu Sans Mono", monospace;
  white-space: pre;
}
