.campus {
  position: relative;
  min-height: 0;
  padding-bottom: .6rem;
  overflow: hidden;
  background: radial-gradient(ellipse at 50% 45%, #101e2b, var(--night) 85%);
}

#map { margin-inline: auto; overflow: visible; user-select: none; touch-action: none }

.roll-call {
  position: absolute;
  inset: auto auto 0 0;
  display: flex;
  align-items: baseline;
  gap: .9rem;
  margin: 0;
  padding: .05rem 1rem;
  border-radius: 0 .6rem 0 0;
  background: #0a111ccc;
  color: var(--mist);
  font-size: .8rem;
  font-variant-numeric: tabular-nums;
  white-space: nowrap;
  pointer-events: none;
}

.roll-call b { color: var(--chalk) }
.roll-call .wet { color: var(--amber) }

.rainfall {
  position: absolute;
  inset: -240px 0 0;
  background: url(./rain.svg);
  opacity: 0;
  transition: opacity .6s;
  pointer-events: none;
}

.rainfall.falling { opacity: 1 }

@media (prefers-reduced-motion: no-preference) {
  .rainfall.falling { animation: fall .9s linear infinite }
}

@keyframes fall { to { translate: 0 240px } }

@media (max-width: 40rem) {
  .roll-call { inset: 0 auto auto 0 }
}
