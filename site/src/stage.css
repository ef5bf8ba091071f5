.stage { overflow-x: auto; border-radius: 14px; box-shadow: 0 2px 12px #3a2a2230 }
.set { position: relative; container-type: inline-size }
.overlay { position: absolute; inset: 0; --unit: calc(100cqw / var(--width)); color: var(--ink) }
