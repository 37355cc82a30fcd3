.timeline { padding-block: 0.6rem 0.75rem }

.period { position: relative; --strip-height: 1.9rem }

.playhead {
  position: absolute;
  inset-block: -5px;
  width: 2px;
  margin-left: -1px;
  background: var(--horizon);
  box-shadow: 0 0 0 1px #02060d;
}

p { margin: 0.6rem 0 0 }
small { display: block; color: var(--muted-foreground) }

#why-paused { margin: 0; color: var(--caution) }
#why-paused:not(:empty) { margin-bottom: 0.7rem }
