.pin { cursor: grab; touch-action: none; outline: none }
.pin rect { fill: var(--class); stroke: var(--night); stroke-width: 1.5 }
.pin text { fill: var(--night); font-size: 14px; font-weight: 700; text-anchor: middle }
.pin path { fill: none; stroke: var(--class); stroke-width: 1.5; stroke-linecap: round; stroke-linejoin: round }
.pin[data-part="shelter"] rect { fill: var(--night); stroke: var(--class) }
.pin[data-part="shelter"] text { fill: var(--class) }
.pin.missing { --class: var(--amber) }
.pin.missing rect { stroke-dasharray: 4 3 }
.pin.troubled rect { stroke: var(--amber); stroke-width: 3 }
.pin.lifted { opacity: .3; cursor: grabbing }
.pin:hover { filter: drop-shadow(0 0 6px var(--class)) }
.pin:focus-visible rect { stroke: white; stroke-width: 3.5 }

foreignObject, .extra-pin svg { overflow: visible }
.more { display: block; width: 42px; height: 25px; min-height: 0; padding: 0; border: 1.5px solid var(--mist); border-radius: 12.5px; background: var(--night); color: var(--chalk); font: 700 14px/1 var(--font-sans); text-align: center }
.more.troubled { border: 3px solid var(--amber) }
.more:focus-visible { outline: 3px solid white; outline-offset: -1.5px }

.extra-pin { display: flex; align-items: center; gap: .6rem; width: 100%; padding: .3rem .4rem; border-radius: .4rem; text-align: start; cursor: grab }
.extra-pin:hover { background: var(--rule) }
.extra-pin svg { flex: none; width: 42px; height: 25px; touch-action: none }
.extra-pin span { overflow-wrap: anywhere }
.extra-pin small { margin-left: auto; color: var(--mist); white-space: nowrap }

/* The list uncovers the map during a drag. It can't close, since its row has the pointer. */
.dragging :global(.floating-panel) { opacity: 0 }

.prospect { --verdict: var(--amber); pointer-events: none }
.prospect.works { --verdict: var(--fine) }
.prospect rect { fill: color-mix(in srgb, var(--verdict) 14%, var(--night)) }
.prospect text { fill: var(--verdict); font-size: 15px; font-weight: 600; text-anchor: middle }
.prospect div { display: grid; align-items: center; height: 100% }
.prospect p { display: -webkit-box; -webkit-box-orient: vertical; -webkit-line-clamp: 2; overflow: hidden; overflow-wrap: anywhere; margin: 0; color: var(--verdict); font: 600 15px/18px var(--font-sans); text-align: center }
.prospect text.wordy { font-size: 12px }

.carried {
  position: fixed;
  z-index: 10;
  display: grid;
  padding: .35rem .7rem;
  border-radius: .2rem .8rem .8rem;
  background: var(--class);
  color: var(--night);
  box-shadow: 0 6px 20px #000a;
  line-height: 1.3;
  white-space: nowrap;
  translate: 10px 14px;
  pointer-events: none;
}

.carried b { display: flex; align-items: center; gap: .3rem }
.carried small { color: inherit }
