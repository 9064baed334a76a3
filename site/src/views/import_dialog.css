textarea { width: 100%; height: 11rem; font-family: ui-monospace, monospace; font-size: 0.8125rem; field-sizing: fixed; }
.preview { font-weight: 600; }
