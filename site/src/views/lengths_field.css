.lengths { margin-top: 0.6rem }
input { width: 100%; min-width: 0; text-overflow: ellipsis }

.lengths-refusal { margin: 0; color: var(--caution); overflow-wrap: anywhere }
.lengths-refusal:not(:empty) { margin-top: 0.4rem }
