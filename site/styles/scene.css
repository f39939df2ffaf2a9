/* The picture of the mine, and the things in it that move. */
.scene { display: block; width: 100%; border-radius: 14px; user-select: none }
.scene.waiting .handle { cursor: pointer }

.prop text { fill: #1c120c; font: 700 14px var(--font-sans); text-anchor: middle }
.promise text { font: italic 700 17px var(--font-heading) }

.route { fill: none; stroke: var(--doom); stroke-width: 6; stroke-dasharray: 18 14 }
.arrow { fill: var(--doom); rotate: 35deg; transition: rotate 0.2s }
.arrow.upper { rotate: -35deg }

.lever { rotate: 28deg; transition: rotate 0.2s }
.lever.thrown { rotate: -28deg }
.arm { fill: none; stroke: #f6c39c; stroke-width: 8 }

.mark { fill: #8ff5d218; stroke: var(--ghost); stroke-width: 4; stroke-dasharray: 9 7; pointer-events: none }

.flattened { scale: 1.3 0.13; transition: scale 0.12s }
.burst path { fill: #ffe27a; stroke: #1c120c; stroke-width: 4; stroke-linejoin: round }
.burst text { fill: #b3261a; font: italic 900 30px var(--font-sans); text-anchor: middle }

@media (prefers-reduced-motion: no-preference) {
  .route { animation: march 0.6s linear 10 }
  .mark { animation: glimmer 1s ease-in-out infinite alternate }
  .apparition { animation: hover 2.2s ease-in-out infinite alternate }
  .rattle { animation: rattle 0.16s linear infinite alternate }
  .burst { animation: pop 0.35s cubic-bezier(0.2, 1.8, 0.5, 1) }
  .scene.shaken { animation: shake 0.3s }
}

@keyframes march { to { stroke-dashoffset: -32 } }
@keyframes glimmer { to { opacity: 0.55 } }
@keyframes rattle { to { translate: 1px -1.5px; rotate: 0.8deg } }
@keyframes hover { to { translate: 4px -8px } }
@keyframes pop { from { scale: 0.2 } }
@keyframes shake { 25% { translate: -4px 3px } 60% { translate: 3px -2px } }
