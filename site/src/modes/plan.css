.stack { --gap: 0.6rem }
.stack > * { margin-block: 0 }
.plan-steps { margin: 0; padding-inline-start: 2rem; list-style: decimal }
.plan-steps li { margin: 0; padding-block: 0.1rem; overflow-wrap: anywhere }
.plan-steps :global(small) { display: block }

@media print {
  button { display: none }
}
