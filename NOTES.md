# Notes

## Open questions about the spec
- **Does losing the tadpoles also lose the frogs?** The spec asks who would lose their *food*, so here it doesn't. Each life stage is fed or lost by itself, and each season is worked out by itself.
- **In which wave does a loop fall?** The spec says only that it can't feed itself. Here its members fall together, in the wave after the last food from outside the loop has gone.
- **Is the removed species a loss?** Here its stages are listed apart, as `removed`, and wave 1 has the first to go hungry.
- **What of a creature that had no chain to begin with,** because nobody has yet seen it eat? It isn't blamed on the removal. It's listed apart, as `already_unfed`.
- **May a class tell that others are busy?** Ids are counted across the whole service, so a gap in them shows how many rows other classes or classmates have added, though nothing of what's in them. Here that isn't taken to be seeing their work.
- **Should renaming a species rename the stage that was named after it?** Here it doesn't, so a teacher who corrects "Algea" has to correct its stage too.
- **May one pupil use up the class's life stages?** Here one request can add all 500, and nobody can add more until a teacher deletes some. The alternative is a limit for each pupil, which would stop one of them from typing in the whole class's list.
- **Should there be a limit on bytes, or on writes a day?** Here only rows are counted. A reply to a write with an `Idempotency-Key` is kept for a day, which on the largest web comes to about 270 MB for one pupil's 500 experiments. A teacher's edits have no limit.

## Rules that must always hold
1. A creature is fed exactly when some chain leads from it to a producer or another basic food. A loop can't feed itself.
2. Each life stage that loses its food appears in exactly one wave, and nothing else appears in any.
3. Nobody starves while they still have something to eat, unless it's starving with them in a loop.
4. My prediction is marked fairly: each guess is right or wrong, and each loss that I didn't guess is shown as missed.
5. An experiment never alters the class's observations.
6. Only a teacher approves a link or marks a basic food, and only approved links of that season feed anyone.
7. No other class can see or change our work.
8. Every link has an observation behind it, in its own season.
9. Once a token has been replaced, nothing more is saved with it, even by a request that was already under way.

## Other rules
- A species that lists no life stages gets one, with its own name. Its last stage can't be deleted.
- A name is one line of 1 to 60 characters, with no control characters and at least one that shows. A note has at most 1,000 characters, and no NUL. No two species in a class, or stages in a species, have names that differ only in case or in the spaces around them.
- The mark of a producer or a basic food is on a life stage, and holds in every season. A marked stage stays fed even if it also eats.
- A stage is in a season's web if it was observed in that season, or is the food in one of its approved links. Sightings need no approval.
- A link belongs to one season. Seeing it again adds to its count, and doesn't undo the teacher's decision. A stage may eat its own kind.
- Only a teacher deletes. A link goes with its last observation, even if it was approved. A species or a stage can't be deleted while an observation names it.
- A chain has no stage twice, and ends where nothing else eats its last stage. A basic food that nothing eats is a chain by itself.
- A page of chains ends early once it has 1,000 stages. If its last chain has been broken since, asking for the next page gets 409 `web_changed`.
- An experiment removes one species, with all of its stages, from one season's web. The species has to be in that web.
- A prediction says which stages will be lost, and not in which wave. It may be empty, and a repeated stage counts once. It's refused if it has a stage that isn't in that web, or one of the removed species'. Guessing a stage that was already unfed is wrong.
- An experiment is kept as it was run, names included, whatever happens to the web afterward.
- Each person is in one class, so a teacher of two has two tokens. Nobody is deleted: to shut someone out, replace their token.
- The admin sets up classes and teachers, and their own token opens no class's work.
- A class has at most 200 pupils, 500 life stages and 10,000 links, and a person at most 2,000 observations and 500 experiments. One more gets 409 `quota`.
- Four requests from a class's pupils run at once on each server, and four from its teachers. The rest wait their turn, and get 503 `busy` if it hasn't come in 30 seconds.
