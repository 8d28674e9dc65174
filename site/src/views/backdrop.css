canvas { position: fixed; inset: 0; z-index: -1; width: 100%; height: 100%; opacity: 0.32; }
