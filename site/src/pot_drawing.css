.drawing {
  --leaf: #3f8a55;
  --pale-leaf: #74b56f;
  --petal: #e0709c;
  flex: none;
  width: var(--drawing-size, 5rem);
  height: var(--drawing-size, 5rem);
}

.wilt-1 { --leaf: #5f8f4a; --pale-leaf: #92b465 }
.wilt-2 { --leaf: #878f45; --pale-leaf: #b1b263; --petal: #d4859f }
.wilt-3 { --leaf: #9c8545; --pale-leaf: #c2a968; --petal: #c4939c }
.wilt-0 .fleshy { --leaf: #4b9483; --pale-leaf: #84bfa8 }

.leaf { fill: var(--leaf) }
.leaf.pale { fill: var(--pale-leaf) }
.stem { fill: none; stroke: var(--leaf); stroke-width: 2; stroke-linecap: round }
.trunk { stroke: #7d5a3c; stroke-width: 4 }
.petal { fill: var(--petal) }
.pollen { fill: #f4c542 }
.fruit { fill: #dc4a38 }
.clay { fill: #c8704a }
.rim { fill: #d9855d }
.gauge { fill: #f6e6d3 }
.water { fill: var(--water) }
.shadow { fill: #0002 }
