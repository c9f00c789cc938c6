.months h2 { min-width: 10rem; margin: 0; text-align: center }
