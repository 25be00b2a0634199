# Notes

## Rules that must always hold
1. A creature is fed exactly when some chain leads from it to a producer or another basic food. No loop of eating and growing feeds itself.
2. Each life stage that loses its food, or over generations its earlier stage, appears in exactly one wave, and nothing else appears in any. So every survivor still has a chain of survivors, and over generations hasn't lost its earlier stage.
3. Nobody starves while they still have something to eat, unless it's starving with them in a loop.
4. Looking further ahead only adds losses: `generations` begins with exactly the waves of `now`.
5. A prediction is marked fairly: each guess is right or wrong, and each loss that wasn't guessed is shown as missed.
6. An experiment never alters the class's observations.
7. Only a teacher approves a link, marks a stage's kind or joins stages, and a link feeds nobody unless it's approved and of that season.
8. Every link has an observation behind it, in its own season.
9. A stage that doesn't feed is never the eater in an approved link.
10. Approving in one go never overturns a rejection or touches another season's links, and its `approved` lists exactly the links whose status it changed.
11. Nobody can add or rename a species, or a stage within a species, so that it differs from another only in spacing, invisible characters or case, whether by English or Turkish rules.
12. Correcting a name changes only names: no id, mark, observation or link, and no saved experiment.
13. No class can see or change another's work.
14. Once a token has been replaced, nothing more is saved with it, even by a request that was already under way.
15. A request that's refused saves nothing, and a write that has a query parameter is always refused.
16. Within the limits, a season's web, its chains and an experiment stay quick, however the observations are spread over stages and seasons.

## Other rules
These are the ones that neither SPEC.md nor README.md gives.

### Species and stages
- A species that lists no life stages gets one, with its own name.
- Twins that are already stored stay and keep working, and each blocks a new twin. One can be renamed to a free name or to exactly the name that it has, but not to another spelling of its twin's.
- The mark of a producer or a basic food is on a life stage, and holds in every season. A marked stage stays fed even if it also eats.
- Sharing a species doesn't by itself make one stage depend on another. A join does, and each stage grows from at most one other. Joins hold in every season, may branch or form a circle, and bring no stage into a web.
- A species or a stage can't be deleted while an observation names it, and nor can a species' last stage. Deleting a stage that another grows from gets 409 `in_life_cycle`, or `observed` if it has been observed too. Joins don't prevent deleting a whole species.

### Links and webs
- A link belongs to one season. Seeing it again adds to its count, and doesn't undo the teacher's decision. A stage may eat its own kind.
- Approving a link whose eater is `non_feeding`, or giving that kind to the eater of an approved link in any season, gets 409 `does_not_feed`. Pupils may still record such an observation.
- For `seen_by`, only observations of that season count, a teacher counts as a person, and a deleted observation doesn't count. Approving in one go acts once, and sets no rule for later observations.
- A stage is in a season's web if it was observed in that season, or is the food in one of its approved links. Sightings need no approval.
- A `non_feeding` stage is unfed if the stage that it would live on isn't in that season's web, or if there's none.
- A chain has no stage twice, and ends where nothing else eats or lives on its last stage. A basic food that nothing eats or lives on is a chain by itself.

### Experiments
- An experiment removes one species, with all of its stages, from one season's web. The species has to be in that web. Its stages are listed apart from the waves, as `removed`, and so are those that had no chain to begin with, as `already_unfed`.
- A loop that starves falls in one wave, the one after its last food from outside has gone.
- With the span `now`, every wave is `hunger`. With `generations`, two steps then repeat until nobody more is lost. One `no_young` wave takes every survivor whose earlier stage is already lost, even a producer or a basic food. Then `hunger` waves follow, as if all that's been lost had been removed.
- A stage's earlier stage is the first other one, going back along the joins, that was fed before the experiment. Absent and already unfed stages are passed over. With no earlier stage, it's never lost for want of young.
- A prediction doesn't say in which wave a stage will be lost. It may be empty, and a repeated stage counts once. It's refused if it has a stage that isn't in that web, or one of the removed species'. Guessing a stage that was already unfed is wrong.
- An experiment is kept as it was run, names included, whatever happens to the web afterward. One from before there were spans reads as `now`, with `hunger` waves.

### People and requests
- Each person is in one class, so a teacher of two has two tokens. The admin is in none, and their token opens no class's work. Nobody is deleted: to shut someone out, replace their token.
- Ids are counted across the whole service. A gap in them shows that rows were added elsewhere, and isn't a leak.
- A whole number, such as `seen_by`, may be written as `2.0`. One with an exponent, or too large for a signed 64-bit integer, gets 400.
- A refused query parameter's `field` is its decoded name, and is left out if that's empty, as in `?=x`. A query of nothing but `&` has no parameter.
