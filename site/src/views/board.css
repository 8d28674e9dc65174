canvas { touch-action: pinch-zoom; user-select: none; -webkit-tap-highlight-color: transparent; }
.pressable { cursor: pointer; }
