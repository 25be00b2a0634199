# Notes

## Open questions about the spec
None.

## Rules that must always hold
1. A creature is fed exactly when some chain leads from it to a producer or another basic food. No loop of eating and growing feeds itself.
2. Each life stage that loses its food, or over generations its earlier stage, appears in exactly one wave, and nothing else appears in any.
3. Nobody starves while they still have something to eat, unless it's starving with them in a loop.
4. My prediction is marked fairly: each guess is right or wrong, and each loss that I didn't guess is shown as missed.
5. An experiment never alters the class's observations.
6. Only a teacher approves a link, marks a stage's kind or joins stages, and a link feeds nobody unless it's approved and of that season.
7. No other class can see or change our work.
8. Every link has an observation behind it, in its own season.
9. Once a token has been replaced, nothing more is saved with it, even by a request that was already under way.
10. Correcting a name changes only names: no id, mark, observation or link, and no saved experiment.
11. Nobody can add or rename a species, or a stage within a species, so that it differs from another only in spacing, invisible characters or case, whether by English or Turkish rules.
12. A request that's refused saves nothing.
13. Looking further ahead only adds losses: `generations` begins with exactly the waves of `now`, and every survivor still has a chain of survivors and hasn't lost its earlier stage.
14. A stage that doesn't feed is never the eater in an approved link.
15. Approving in one go never overturns a rejection, and never touches another season's links.
16. Its reply's `approved` lists exactly the links whose status the request changed.
17. A write that has a query parameter is refused, and saves nothing.
18. Within the limits, a season's web, its chains and an experiment stay quick, however the observations are spread over stages and seasons.

## Other rules
- A species that lists no life stages gets one, with its own name. Its last stage can't be deleted.
- When a species has just one stage, and that has exactly the species' old name, renaming the species renames the stage too. No other stage is renamed, and renaming a stage never renames its species.
- A name is one line of 1 to 60 characters, with no control characters and at least one that shows. A note has at most 1,000 characters, and no NUL. One that breaks these rules gets 400, with its `field`.
- A name is kept as typed. When names are compared, case, invisible characters and the spaces around them don't count, and any run of spaces, of any kind, counts as one space. I, i, İ and ı are one letter, also with an accent on them or a dot above that's typed separately. A twin gets 409 `name_taken`.
- Twins that are already stored stay and keep working, and each blocks a new twin. One can be renamed to a free name or to exactly the name that it has, but not to another spelling of its twin's.
- The mark of a producer or a basic food is on a life stage, and holds in every season. A marked stage stays fed even if it also eats.
- A stage grows from at most one other stage of its species. Joins hold in every season, may branch or form a circle, and bring no stage into a web.
- A `non_feeding` stage lives on the first stage, going back along the joins, that isn't `non_feeding`. It's fed exactly when that one is fed in the same season, so it's unfed if that one is absent, or if there's none. That step counts like a link in chains, loops and waves.
- Approving a link whose eater is `non_feeding`, or giving that kind to the eater of an approved link in any season, gets 409 `does_not_feed`. Pupils may still record such an observation.
- Belonging to one species doesn't by itself make one stage depend on another, and each season is worked out by itself.
- A stage is in a season's web if it was observed in that season, or is the food in one of its approved links. Sightings need no approval.
- A link belongs to one season. Seeing it again adds to its count, and doesn't undo the teacher's decision. A stage may eat its own kind.
- Approving in one go takes a season's pending links that at least `seen_by` different people have observed in that season. A teacher counts as a person, and a deleted observation doesn't count. It acts once, and sets no rule for later observations.
- `seen_by` is read like any other whole number here: `2.0` counts as 2, and one with an exponent, or too large for a signed 64-bit integer, gets 400.
- A refused query parameter's `field` is its decoded name, and is left out if that's empty, as in `?=x`. A query of nothing but `&` has no parameter.
- Only a teacher deletes. A link goes with its last observation, even if it was approved. A species or a stage can't be deleted while an observation names it.
- Deleting a stage that another grows from gets 409 `in_life_cycle`, or `observed` if it has been observed too. Joins don't prevent deleting a whole species.
- A chain has no stage twice, and ends where nothing else eats or lives on its last stage. A basic food that nothing eats or lives on is a chain by itself.
- A page of chains ends early once it has 1,000 stages. If its last chain has been broken since, asking for the next page gets 409 `web_changed`.
- An experiment removes one species, with all of its stages, from one season's web. The species has to be in that web.
- A loop that starves falls in one wave, the one after its last food from outside has gone.
- With the span `now`, which is the default, every wave is `hunger`. With `generations`, two steps then repeat until nobody more is lost: one `no_young` wave takes every survivor whose earlier stage is already lost, even a producer or a basic food, and then `hunger` waves follow as if all that's been lost had been removed.
- A stage's earlier stage is the first other one, going back along the joins, that was fed before the experiment. Absent and already unfed stages are passed over. With no earlier stage, it's never lost for want of young.
- The removed stages are listed apart from the waves, as `removed`, and so are those that had no chain to begin with, as `already_unfed`.
- A prediction says which stages will be lost, and not in which wave. It may be empty, and a repeated stage counts once. It's refused if it has a stage that isn't in that web, or one of the removed species'. Guessing a stage that was already unfed is wrong.
- An experiment is kept as it was run, names included, whatever happens to the web afterward. One from before there were spans reads as `now`, with `hunger` waves.
- Each person is in one class, so a teacher of two has two tokens. Nobody is deleted: to shut someone out, replace their token.
- The admin sets up classes and teachers, and their own token opens no class's work.
- Ids are counted across the whole service. A gap in them shows that rows were added elsewhere, and isn't a leak.
- A class has at most 200 pupils, 500 life stages and 10,000 links, and a person at most 2,000 observations and 500 experiments. One more gets 409 `quota`.
- One pupil may add all of a class's stages, since a teacher can delete them.
- There's no limit on stored bytes, or on writes a day.
- Four requests from a class's pupils run at once on each server, and four from its teachers. The rest wait their turn, and get 503 `busy` with a Retry-After header if it hasn't come in 30 seconds.
- A request has 60 seconds in all, including that wait.
