# Notes

## Open questions about the spec
- **Does losing the tadpoles also lose the frogs?** The spec asks who would lose their *food*, so here it doesn't. Each life stage is fed or lost by itself, and each season is worked out by itself.
- **In which wave does a loop fall?** The spec says only that it can't feed itself. Here its members fall together, in the wave after the last food from outside the loop has gone.
- **Is the removed species a loss?** Here its stages are listed apart, as `removed`, and wave 1 has the first to go hungry.
- **What of a creature that had no chain to begin with,** because nobody has yet seen it eat? It isn't blamed on the removal. It's listed apart, as `already_unfed`.

## Rules that must always hold
1. A creature is fed exactly when some chain leads from it to a producer or another basic food. A loop can't feed itself.
2. Each life stage that loses its food appears in exactly one wave, and nothing else appears in any.
3. Nobody starves while they still have something to eat, unless it's starving with them in a loop.
4. My prediction is marked fairly: each guess is right or wrong, and each loss that I didn't guess is shown as missed.
5. An experiment never alters the class's observations.
6. Only a teacher approves a link or marks a basic food, and only approved links of that season feed anyone.
7. No other class can see or change our work.
