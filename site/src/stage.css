.stage { position: relative; overflow: hidden; cursor: crosshair; touch-action: none; user-select: none }
.stage canvas { position: absolute; inset: 0; width: 100%; height: 100% }
#glow { filter: blur(8px) saturate(1.8); mix-blend-mode: screen }
