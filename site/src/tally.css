aside { display: grid; justify-items: end; align-content: center; gap: 0.25rem; min-height: 3.25rem }
:global(.empty) aside { justify-items: center; margin-block-start: 1rem }
:global(.empty) .row { flex-direction: column }
p { margin: 0 }
.dots { display: flex; gap: 3px }
.dots span { width: 0.55rem; height: 0.55rem; border-radius: 50%; background: var(--verdict) }

@media (max-width: 48rem) {
  aside { justify-items: start }
  .dots { display: none }
}
