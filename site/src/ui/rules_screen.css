.rules { display: grid; grid-template-columns: minmax(0, 1fr) 21rem; align-items: start; gap: 2.5rem; max-width: none }
.groups { display: grid; gap: 2rem }

.fund input { min-width: 0; max-width: none }

aside { position: sticky; top: 5rem }

@media (width < 60rem) {
  .rules { grid-template-columns: 100% }
  aside { position: static }
}
