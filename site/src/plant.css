.plant { --green: light-dark(#5b9636, #7fb857); --gold: #d9a21b; flex: none; align-self: end; width: 3.75rem; height: auto }
.ripe { --green: #c2a04a }
.stalk { stroke: var(--green); stroke-width: 2.5; stroke-linecap: round }
.leaf { fill: var(--green) }
.grain { fill: var(--gold) }
.soil { fill: #8a6746 }
