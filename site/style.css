@import "stet/look";

@palette { color: #e9a23b; gray: warm }

html, body { height: 100%; overflow: hidden; background: #11162b }

.kitchen { position: fixed; inset: 0; width: 100%; height: 100%; touch-action: none; cursor: grab }
.kitchen:active { cursor: grabbing }

.gauges { position: fixed; top: 0.75rem; left: 0.75rem; display: flex; margin: 0; color: #fdf3dc }
