.editor { position: relative; user-select: none; -webkit-user-select: none; }
.room { display: block; width: 100%; }

.outside { fill: #081413; fill-opacity: 0.42; fill-rule: evenodd; }
.frame, .frame-shadow { fill: none; vector-effect: non-scaling-stroke; }
.frame { stroke: #ffe9ad; stroke-width: 2; }
.frame-shadow { stroke: #120d08; stroke-width: 4; }

/* A handle has no thickness. Its ::before is what can be pressed, and its ::after is the grip. Both
   lie mostly outside the frame, so that they hide none of the view and never cover each other. */
.handle {
  --grip: clamp(9px, 1.2vw, 14px);
  position: absolute;
  outline: none;
  touch-action: none;

  &::before, &::after { content: ""; position: absolute; }

  &::after {
    border: 1.5px solid #120d08;
    background: var(--brass);
    transition: background 120ms;
  }

  &:hover::after, &.held::after { background: #fff4d2; }
  &:focus-visible::after { background: #fff; outline: 2px solid #fff; outline-offset: 2px; }
}

.handle-left, .handle-right {
  cursor: ew-resize;

  &::after { top: 50%; width: var(--grip); height: min(56px, 50%); translate: 0 -50%; }
}

.handle-top, .handle-bottom {
  cursor: ns-resize;

  &::after { left: 50%; width: min(56px, 50%); height: var(--grip); translate: -50% 0; }
}

.handle-left::before { inset: -8px -8px -8px -32px; }
.handle-right::before { inset: -8px -32px -8px -8px; }
.handle-top::before { inset: -32px 0 -8px; }
.handle-bottom::before { inset: -8px 0 -32px; }

.handle-left::after { right: 0; border-radius: 10px 0 0 10px; }
.handle-right::after { left: 0; border-radius: 0 10px 10px 0; }
.handle-top::after { bottom: 0; border-radius: 10px 10px 0 0; }
.handle-bottom::after { top: 0; border-radius: 0 0 10px 10px; }
