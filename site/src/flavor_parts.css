.scoop {
  flex: none;
  width: var(--scoop-size, 3rem);
  height: var(--scoop-size, 3rem);
  padding: 0;
  background: none;
  fill: none;
  stroke-linecap: round;
}

.tub { fill: #fffaf2; stroke: #4a2c2040 }
.stripes { stroke: #e9b8c4; stroke-width: 2.5 }
.ice { fill: currentColor; stroke: #4a2c2040 }
.shine { stroke: #fff9; stroke-width: 2 }

.traces { display: flex; flex-wrap: wrap; gap: 0.25rem }
.badge { height: auto; white-space: normal; overflow-wrap: anywhere }
.allergen { border: 1px solid; font-weight: 700 }
.titled { display: flex; gap: 0.75rem; align-items: start }
.titled h3 { margin: 0 }
.titled > div { display: grid; gap: 0.125rem; min-width: 0; overflow-wrap: anywhere }
