path { fill: var(--paper); opacity: 0 }
path:nth-child(3n) { fill: var(--notch) }
path:nth-child(3n + 1) { fill: #f7ecd4 }

@media (prefers-reduced-motion: no-preference) {
  path { animation: scatter 1.5s cubic-bezier(0.1, 0.7, 0.3, 1) }
}

@keyframes scatter {
  from { opacity: 1; transform: rotate(var(--angle)) translateX(0) rotate(0) }
  60% { opacity: 1 }
  to { opacity: 0; transform: rotate(var(--angle)) translateX(var(--reach)) rotate(540deg) }
}
