.heat {
  display: block;
  margin-inline: -.5rem;
  padding: .25rem .5rem;
  border-radius: 5px;
  background: color-mix(in oklab, seagreen var(--heat), transparent);
}
