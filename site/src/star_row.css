.stars { display: flex; color: #c9c2b4 }
.stars span { display: flex }
.stars :global(svg) { width: 1em; height: 1em; fill: currentColor }
.earned { color: #f2a516 }
