p { margin: 0.6rem 0 0 }
small { display: block; color: var(--muted-foreground) }
ul { display: grid; gap: 0.7rem; margin: 0.8rem 0 0.2rem; padding: 0; list-style: none }
li { display: flex; flex-wrap: wrap; align-items: baseline; justify-content: space-between; gap: 0.25rem 1rem; margin: 0 }
.lights { display: grid; grid-template-columns: repeat(auto-fit, minmax(min(22rem, 100%), 1fr)); gap: 0 1.5rem }
.key { margin-top: 0.6rem }

.track { position: relative; flex: 0 0 100%; height: 0.5rem; background: #02060d }
.track span { position: absolute }
.stated { top: calc(50% - 1.5px); border-top: 3px dotted }
.seen { height: 100%; background: currentColor }
.dip { inset-block: -4px; border-left: 2px dashed var(--horizon) }

.you {
  top: 50%;
  width: 0.8rem;
  height: 0.8rem;
  border: 2px solid #fff;
  border-radius: 50%;
  background: #0a1830;
  transform: translate(-50%, -50%);
}
