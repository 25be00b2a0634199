# Pond Food Web

A classroom service that builds a food web from pupils' pond observations, and shows which creatures would lose their food if one disappeared. It's an HTTP API on Postgres.

Pupils record what they find in each season, and what they see it eating. A teacher approves those links, marks the producers and other basic foods, and joins life stages into life cycles. A pupil then picks a species to remove and predicts who will be lost, now or over generations, and the service answers with the waves of losses and marks the prediction. NOTES.md has the exact rules.

## Running it
Postgres 14 or later has to be installed.

    export ADMIN_TOKEN=$(openssl rand -hex 16)
    stet run        # serves http://127.0.0.1:8080, on a development database
    stet release    # or builds out/, which uses the Postgres that DATABASE_URL names

HOST and PORT say where it listens, and HOSTS lists the names that it answers to.

Classes share a server's 16 database connections, and each can use eight, so several stalled classes can hold up the rest. To allow more, set SQL_POOL, as in `SQL_POOL=48`, and keep the total for all servers under Postgres's `max_connections`.

Nothing limits the bytes that are stored, or the writes in a day, so watch the database's disk. The reply to each write that has an `Idempotency-Key` is kept there for a day. On the largest web, that comes to about 270 MB for one pupil's 500 experiments, and so about 54 GB for a class of 200, on top of the experiments themselves. Even that isn't a ceiling, since a teacher's edits have no quota, and deleting experiments makes room for more.

## A first lesson
On an empty database, in a shell that has the same ADMIN_TOKEN:

    send() { curl -s -X "$2" "127.0.0.1:8080$3" -H "Authorization: Bearer $1" ${4:+--json} ${4:+"$4"}; echo; }
    token() { sed 's/.*"token":"\([^"]*\)".*/\1/'; }

    send $ADMIN_TOKEN POST /classes '{"name": "Year 5"}'
    TEACHER=$(send $ADMIN_TOKEN POST /classes/1/teachers '{"name": "Ms Reed"}' | token)
    ANN=$(send $TEACHER POST /pupils '{"name": "Ann"}' | token)

    send $ANN POST /species '{"name": "Algae"}'                                 # stage 1
    send $ANN POST /species '{"name": "Frog", "stages": ["tadpole", "adult"]}'  # stages 2 and 3
    send $ANN POST /species '{"name": "Diving beetle"}'                         # stage 4
    send $ANN POST /observations '{"season": "spring", "stage": 2, "eating": 1}'
    send $ANN POST /observations '{"season": "spring", "stage": 4, "eating": 2}'

    send $TEACHER PUT /stages/1/kind '{"kind": "producer"}'
    send $TEACHER PUT /links/1/status '{"status": "approved"}'
    send $TEACHER PUT /links/2/status '{"status": "approved"}'

    send $ANN GET /seasons/spring/chains
    send $ANN POST /experiments '{"season": "spring", "species": 1, "prediction": [2]}'

The last reply's `outcome` has the tadpole in wave 1 and the beetle in wave 2. Its `prediction` has the tadpole as `right`, and the beetle as `missed`.

## A life cycle
The lesson goes on. Frogs grow in a circle, from spawn to tadpole to adult. Spawn doesn't eat, so it lives on the adult that laid it.

    send $ANN POST /species/2/stages '{"name": "spawn"}'  # stage 5
    send $ANN POST /species '{"name": "Fallen insects"}'  # stage 6
    send $ANN POST /observations '{"season": "spring", "stage": 5}'
    send $ANN POST /observations '{"season": "spring", "stage": 3, "eating": 6}'

    send $TEACHER PUT /stages/6/kind '{"kind": "basic_food"}'
    send $TEACHER PUT /links/3/status '{"status": "approved"}'
    send $TEACHER PUT /stages/2/grows_from '{"stage": 5}'
    send $TEACHER PUT /stages/3/grows_from '{"stage": 2}'
    send $TEACHER PUT /stages/5/grows_from '{"stage": 3}'
    send $TEACHER PUT /stages/5/kind '{"kind": "non_feeding"}'

    send $ANN GET /seasons/spring/chains
    send $ANN POST /experiments '{"season": "spring", "span": "generations", "species": 1, "prediction": [2, 3]}'

There's a new chain of fallen insects, adult and spawn, in which spawn has `"grown": true`, since that step isn't eating. Without algae, the tadpole and then the beetle are lost to `hunger`, as before. The adult still has food, but it's lost in wave 3 with the cause `no_young`, and spawn follows in wave 4 with `hunger`.

Each season is worked out by itself, so a larva that's fed only in spring doesn't support a summer adult. If that adult is `non_feeding`, it's unfed in summer until the larva is fed in summer too.

## Approving in one go
The lesson goes on, with a summer pond dip. The teacher rejects the link that's wrong, then approves those that two people saw, and then the rest.

    BO=$(send $TEACHER POST /pupils '{"name": "Bo"}' | token)
    send $ANN POST /observations '{"season": "summer", "stage": 2, "eating": 1}'  # link 4
    send $BO POST /observations '{"season": "summer", "stage": 2, "eating": 1}'
    send $BO POST /observations '{"season": "summer", "stage": 4, "eating": 2}'   # link 5
    send $BO POST /observations '{"season": "summer", "stage": 1, "eating": 4}'   # link 6

    send $TEACHER PUT /links/6/status '{"status": "rejected"}'
    send $TEACHER POST /seasons/summer/approvals '{"seen_by": 2}'  # {"approved":[4],"pending":[5]}
    send $TEACHER POST /seasons/summer/approvals '{}'              # {"approved":[5],"pending":[]}

`approved` has the links that this request approved, and `pending` has all of that season's that are still pending. Both are in ascending order, and neither is paged. A link whose eater is `non_feeding` stays pending, however many people saw it, and the rest are still approved.

## Routes
Every route but `GET /healthz` takes a bearer token. A teacher's or a pupil's token also says which class it's about. "Class" below means any teacher or pupil.

| Who | Route | Body or query |
|-|-|-|
| Admin | `GET`, `POST /classes` | `name` |
| Admin | `GET`, `POST /classes/:class/teachers` | `name`. The reply has their token, which is shown once |
| Admin | `POST /teachers/:id/token` | Replaces the token |
| Teacher | `POST /pupils`, `POST /pupils/:id/token` | The same, for a pupil |
| Class | `GET /people` | |
| Class | `GET`, `POST /species` | `name`, and optionally `stages`, a list of names |
| Class | `POST /species/:id/stages` | `name` |
| Teacher | `PUT /species/:id/name`, `PUT /stages/:id/name` | `name` |
| Teacher | `PUT /stages/:id/kind` | `kind`: `consumer`, `producer`, `basic_food` or `non_feeding` |
| Teacher | `PUT`, `DELETE /stages/:id/grows_from` | `stage`, another of the same species. `GET /species` shows it as `grows_from` |
| Class | `POST /observations` | `season`, `stage`, and optionally `eating` (a stage) and `note` |
| Class | `GET /observations` | `?season=`, `?stage=` |
| Class | `GET /links` | `?season=`, `?status=` |
| Teacher | `PUT /links/:id/status` | `status`: `pending`, `approved` or `rejected` |
| Teacher | `POST /seasons/:season/approvals` | Optionally `seen_by`: how many different people must have seen a pending link for it to be approved. It's 1 or more, and 1 by default |
| Class | `GET /seasons/:season/web` | Each stage, its `foods` or the stage that it `lives_on`, whether it's fed, and a shortest chain that feeds it |
| Class | `GET /seasons/:season/chains` | Every whole chain, from its basic food upward. An entry that lives on the one before has `"grown": true` |
| Class | `POST /experiments` | `season`, `species`, `prediction` (a list of the stages that will be lost), and optionally `span`: `now`, the default, or `generations` |
| Class | `GET /experiments`, `GET /experiments/:id` | A pupil sees their own, and a teacher everyone's |
| Teacher | `DELETE /species/:id`, `/stages/:id`, `/observations/:id`, `/experiments/:id` | |

A season is `spring`, `summer`, `autumn` or `winter`. A list of `items` is a page: if it has a `next`, pass that as `?after=`, and `?limit=` makes pages smaller. An error is `{"error": …}`, often with a `code` or a `field`. A write that's sent again within a day with the same `Idempotency-Key` header isn't done twice, apart from replacing a token. If the first reply had a token, the repeat gets 409 `already_done`.

A write takes its settings from its body. A POST, PUT or DELETE that has a query parameter gets 400, with the first one's name as `field`, or 401 without a valid token. A bare `?` is no query, and a read ignores a parameter that it doesn't know.

A species, or a stage within a species, gets 409 `name_taken` if its name differs from another's only in case, spacing or invisible characters. Spacing means only the number and kind of spaces in a gap, and those around a name. A name doesn't say its language, so I, i, İ and ı all count as the same letter. That makes twins of "Balık" and "BALIK", but also of different words, such as "Kır" and "Kir".

Names are different if they differ by a missing space, punctuation, an accent or characters that merely look alike. So "Waterflea" can be listed beside "Water flea", and "Frog" again with a Cyrillic "о". Spaces and invisible characters are those that Unicode calls white space and default ignorable, which leaves out a symbol that's drawn blank, such as the empty Braille cell.

## Other limits
- A rejection goes with its link's last observation. To keep the rejection, keep the observation.
- A pupil may repeat an experiment after seeing its answer, and the teacher sees both.
- Pages of chains may miss a chain that's added between them.
- Renaming a species that has several stages renames none of them.

## What's proved, and what's tested
The proofs cover working out an answer from the rows that were read for a season. Reading those rows, and saving and sending the answer, are only tested. Nor is it proved that a request gets an answer: it could still be refused, panic or run out of time.

These are proved for every web:
- **The web** has just the links and marks that were read, each the right way round. A stage that doesn't feed lives on the first stage back along the joins that does, if that's in the web. This is shown as `lives_on` and `grown`, and never as a food. Below, living on a stage counts as eating it, and a producer counts as a basic food.
- **Who is fed.** A stage counts as fed exactly when a chain of links leads from it to a basic food, through nothing that was removed. So no loop of eating and growing feeds itself. The chain that's given as the reason is real, and none is shorter.
- **Who is lost now.** With the span `now`, each stage that was fed, wasn't removed and has no chain left is in exactly one wave, once. Nothing else is in any wave, and no wave is empty.
- **In which wave.** With `now`, a stage falls one wave after the last of the lost stages below it, or in wave 1 if there are none. Below it means what it eats, what those eat, and so on, through nothing that was removed. Stages in a loop with it don't count. So nobody starves while they still have food, unless that food is starving with them in a loop.
- **Looking further ahead.** `generations` begins with exactly the waves of `now`, which are all `hunger`. No wave is empty, and nobody is lost twice. At the end, every survivor has a chain of survivors, and hasn't lost its earlier stage. That's the first other stage, going back along the joins, that was fed before the experiment.
- **Having no young.** A `no_young` wave only comes once nobody is starving, and has exactly the survivors whose earlier stage has gone. The `hunger` waves after it are those that `now` would give if all that's been lost had been removed.
- **An experiment's outcome.** `removed` has all of the species' stages in that web, and `already_unfed` has the others that had no chain to begin with. Each stage of the web is just one of removed, lost, already unfed or still fed by a chain of survivors. Working out an outcome is refused exactly when the species isn't in the web, or a guess isn't one of the web's other stages.
- **The prediction.** A guess is right exactly when it's in a wave, and wrong otherwise. A loss is missed exactly when it wasn't guessed. None is listed twice. The counts of these in `GET /experiments` are only tested.
- **The chains.** Each one that's listed is real, has no stage twice, and goes on until nothing outside the chain eats its last stage. While the web stays the same, pages skip and repeat no chain. A page only stops short of the end when it's full, and offers a next page exactly when there's another chain. Carrying the place from page to page, in `next`, is only tested.

**Approving in one go** is mostly only tested, including that it never overturns a rejection and that `approved` lists the links that changed. One step is proved. Given the pending links, which of them enough people saw, and which stages don't feed, it chooses exactly those that enough people saw and whose eater feeds. Each link is either chosen or left pending, once. Finding those three lists, saving the choice and replying with it are only tested.

The database checks these at each commit, whichever route or program writes:
- Each link has an observation behind it, in its own season.
- Each species has a life stage.
- A stage only grows from another stage of its species.
- A stage that doesn't feed isn't the eater in an approved link.
- A saved experiment isn't edited.

The compiler checks that the experiments' code can't use the functions of src/access.stet that write species, stages, links or observations, or call the modules that do. package.stet lists those functions by name, so add any new one there. It also makes every statement take its rows from src/access.stet, which narrows them to the caller's class.

The rest is only tested:
- Which rows are read for a season, and so that no link but its approved ones feeds anyone. Also gathering the class's joins and which of its stages feed, saving an outcome and reading it back, writing and reading a page's `next` cursor, the names and kinds in a season's web, and each reply's JSON. Generated lessons go through the server and Postgres, and their webs, chains and experiments are compared with a slow model.
- That no reply depends on what's in a classmate's experiment, or in another class's work. Ids do show how many rows were added elsewhere (NOTES.md).
- That experiments leave the records as they were, who may do what on each route, pupils writing at the same time, retries, a database outage, and a class with the most stages, links and observations that it may have.
- That joins and kinds are refused with the right codes, even when they race with a delete or an approval. That a database from before life cycles reads as it did, and that an experiment on a life cycle of 498 stages takes under two seconds, even with 10,000 links.
- That approving in one go never overturns a rejection or touches another season's links, and that `approved` lists exactly the links that changed. Generated lessons are compared with a model, and the request is raced with another, with a rejection and with marking an eater `non_feeding`. That it approves 10,000 links in under ten seconds.
- That twin names are refused, even beside stored twins or when they're sent at once, and that correcting a name changes only the right names. Generated edits of the list of species are compared with a model, and names are compared with each of Unicode's spaces and invisible characters in them. That drawn names, and each of Unicode's letters, are twins of themselves in English and Turkish capitals.
- That every write refuses a query parameter by its name, and saves nothing.
- That with 400,000 observations, a web or its chains take under three seconds, and thirty experiments at once under ten. That's tried with several spreads over stages and seasons, and with Postgres's statistics missing, stale and fresh.
- That a refused edit or observation saves nothing, and that refusing a badly formed name or note names its field.
- That a replaced token stops a request that's under way, on every route.
- That a busy class doesn't keep another waiting, and one pupil can't block their classmates. That a request whose turn hasn't come in 30 seconds gets 503 `busy` and saves nothing, on each of a class's routes.
