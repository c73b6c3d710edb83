.minutes-left { display: grid; gap: 0.25rem }
.track { height: 0.625rem; overflow: hidden; border-radius: 1rem; background: var(--border) }
.used { height: 100%; border-radius: inherit; background: var(--primary); transition: width 0.3s }
