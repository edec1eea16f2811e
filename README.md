# Which Valves to Close

A TCP server that plans water shutoffs for concurrent repairs in a tower. SPEC.md has the brief, and NOTES.md has the rules.
