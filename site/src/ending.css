.ending { display: grid; justify-items: center; gap: 0.5rem; padding: 1.25rem 1rem; text-align: center }
h2, p { margin: 0 }
h2 { font-size: 1.6rem; font-weight: 800 }
small { display: block; color: var(--muted-foreground) }

.ending :global(.stars) { gap: 0.25rem; font-size: 2.25rem }

@media (prefers-reduced-motion: no-preference) {
  .ending :global(.earned) { animation: pop 0.4s 0.5s backwards }
  .ending :global(.earned:nth-child(2)) { animation-delay: 0.8s }
  .ending :global(.earned:nth-child(3)) { animation-delay: 1.1s }
}

@keyframes pop {
  from { scale: 0 }
  70% { scale: 1.35 }
}
