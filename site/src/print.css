.print { display: block; width: 100%; height: auto; aspect-ratio: 1; shape-rendering: crispEdges }
.print rect { transition: fill 0.6s }

.paper {
  container-type: inline-size;
  width: 100%;
  background: var(--paper);
  border-radius: 3px;
  box-shadow: 0 0 0 1px #0000001a, 0 10px 24px -12px #0006;
}

/* Two lines cross just outside each corner of the grid. */
.crop-marks {
  --margin: 7cqw;
  --mark: linear-gradient(#8d8573 0 0) no-repeat;
  --near: calc(var(--margin) - 1px);
  padding: var(--margin);
  background:
    var(--mark) left var(--near) top 2cqw / 1px 3.5cqw,
    var(--mark) right var(--near) top 2cqw / 1px 3.5cqw,
    var(--mark) left var(--near) bottom 2cqw / 1px 3.5cqw,
    var(--mark) right var(--near) bottom 2cqw / 1px 3.5cqw,
    var(--mark) left 2cqw top var(--near) / 3.5cqw 1px,
    var(--mark) right 2cqw top var(--near) / 3.5cqw 1px,
    var(--mark) left 2cqw bottom var(--near) / 3.5cqw 1px,
    var(--mark) right 2cqw bottom var(--near) / 3.5cqw 1px;
}

@media (prefers-reduced-motion: reduce) {
  .print rect { transition: none }
}
