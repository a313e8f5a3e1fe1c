.campus {
  position: relative;
  min-height: 0;
  overflow: hidden;
  background: radial-gradient(ellipse at 50% 45%, #101e2b, var(--night) 85%);
}

#map { overflow: visible; user-select: none; touch-action: none }

.roll-call {
  position: absolute;
  inset: auto auto .5rem .6rem;
  display: flex;
  align-items: baseline;
  gap: .9rem;
  margin: 0;
  padding: .2rem .8rem;
  border-radius: 1rem;
  background: #0a111ccc;
  color: var(--mist);
  font-size: .8rem;
  font-variant-numeric: tabular-nums;
  white-space: nowrap;
  pointer-events: none;
}

.roll-call b { color: var(--chalk) }
.roll-call .wet { color: var(--amber) }

.rainfall {
  position: absolute;
  inset: -240px 0 0;
  background: url(./rain.svg);
  opacity: 0;
  transition: opacity .6s;
  pointer-events: none;
}

.rainfall.falling { opacity: 1 }

@media (prefers-reduced-motion: no-preference) {
  .rainfall.falling { animation: fall .9s linear infinite }
}

@keyframes fall { to { translate: 0 240px } }
