.heat {
  display: block;
  margin-inline-start: -.7rem;
  padding: .25rem .5rem;
  border-radius: 5px;
  background: color-mix(in oklab, seagreen var(--heat), transparent);
}
