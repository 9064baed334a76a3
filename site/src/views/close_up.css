.close-up { display: block; width: 100%; background: linear-gradient(var(--sky), var(--card)); }

text { text-anchor: middle; font-size: 13px; fill: var(--foreground); }
.concrete { fill: var(--concrete); stroke: var(--concrete-edge); }
.allowed { fill: var(--good); }
.centre-line { stroke: var(--concrete-edge); stroke-dasharray: 8 3 2 3; }
.name { font-size: 15px; font-weight: 650; }
.note { font-size: 12px; }
.faint { fill: var(--muted-foreground); }
.joint { font-size: 15px; font-weight: 650; }
.joint.bad { fill: var(--bad); }

.body { fill: var(--tone); transition: x 0.15s, width 0.15s; }
.flange { fill: rgb(0 0 0 / 0.16); transition: x 0.15s, width 0.15s; }
.bearing { fill: var(--foreground); transition: d 0.15s; }
.mark { fill: var(--on-tone); font-size: 16px; font-weight: 650; }
.length { fill: var(--on-tone); font-size: 12px; }
.neighbour .body { fill: color-mix(in srgb, var(--tone) 30%, var(--card)); }
.neighbour :is(.mark, .length) { fill: var(--foreground); }
.beam.vacant .body { fill: transparent; stroke: var(--bad); stroke-width: 1.5; stroke-dasharray: 6 5; }

@media (width < 40rem) {
  .name, .joint, .mark { font-size: 24px; }
  .name { translate: 0 10px; }
  .mark { translate: 0 10px; }
  .note, .length { display: none; }
}
