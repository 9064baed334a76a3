.viaduct {
  overflow-x: auto;
  background: linear-gradient(var(--sky), var(--card) 85%);
}

svg { display: block; width: 100%; }
text { text-anchor: middle; font-size: 13px; fill: var(--foreground); }

.far-hills { fill: var(--far-hills); }
.near-hills { fill: var(--near-hills); }
.ground, .bank { fill: var(--ground); }
.concrete { fill: var(--concrete); stroke: var(--concrete-edge); }
.pier-name { font-weight: 600; }

.joint path { stroke: var(--concrete-edge); }
.joint rect { fill: var(--card); stroke: var(--concrete-edge); }
.joint text { font-size: 12px; font-variant-numeric: tabular-nums; }
.joint.bad rect { fill: var(--bad); stroke: var(--bad); }
.joint.bad path { stroke: var(--bad); }
.joint.bad text { fill: var(--on-tone); font-weight: 700; }

.bay { cursor: pointer; outline: none; }
.highlight { fill: transparent; stroke-width: 2; }
.bay:hover .highlight { fill: color-mix(in srgb, var(--tone) 10%, transparent); }
.bay[aria-pressed="true"] .highlight { fill: color-mix(in srgb, var(--tone) 16%, transparent); stroke: var(--tone); }
.bay:focus-visible .highlight { stroke: var(--foreground); }

.girder { fill: var(--tone); stroke-width: 1.5; transition: fill 0.25s; }
.faulty .girder { stroke: var(--bad); }
.faulty.tone-erected .girder { stroke-width: 4; }
.vacant .girder { fill: transparent; stroke-dasharray: 5 4; }
.tone-waiting .girder { fill: color-mix(in srgb, var(--tone) 14%, var(--card)); stroke: var(--tone); }
.tone-waiting .mark { fill: var(--tone); }
.bearings { stroke: var(--foreground); stroke-width: 4; }
.mark { fill: var(--on-tone); font-weight: 600; }
.mark.long { font-size: 9px; }
.caption { fill: var(--tone); font-weight: 650; }
.nudge, .basis, .kind { font-size: 12px; }
.kind { fill: var(--muted-foreground); }

.way { fill: none; stroke: var(--foreground); stroke-width: 2; }
.way circle { fill: var(--foreground); }
.unreached .way { stroke: var(--waiting); }
.unreached .track { stroke-dasharray: 4 4; }
.stop { stroke: var(--bad); stroke-width: 5; }
.run text { font-size: 12px; font-weight: 650; }

.move { fill: none; stroke: var(--swap); stroke-width: 2; pointer-events: none; }
marker path { fill: var(--swap); }
