svg { position: absolute; bottom: 0; fill: none; stroke-linecap: round; pointer-events: none }

.hay {
  left: 0;
  width: 100%;
  height: 26px;
  stroke: light-dark(#64963c, #7cb04f);
  stroke-width: 1.5;
  transition: stroke 250ms;
}

.stressed { stroke: #c9922e }

.wheel-line {
  left: calc(50% - 50px);
  z-index: 1;
  width: 100px;
  max-width: none;
  height: 56px;
  stroke: light-dark(#45515a, #d3dbe0);
  stroke-width: 1.8;
}

.spoke { stroke-width: 0.8 }
.pipe { fill: var(--water) }
.spray { stroke: var(--water); stroke-dasharray: 1 5 }

@media (prefers-reduced-motion: no-preference) {
  .spray { animation: spray 400ms linear 10 }
}

@keyframes spray { to { stroke-dashoffset: -12 } }
