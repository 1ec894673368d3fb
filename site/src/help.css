.help { width: 34rem }
h2 { outline: none; font: 700 1.5rem var(--font-heading) }
li + li, details p { margin-top: 0.5rem }
