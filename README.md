# Pond Food Web

Pond Food Web is a classroom service that builds a food web from pupils' pond observations, and shows which creatures would lose their food if one disappeared. It's an HTTP API that keeps its data in Postgres.

Pupils record what they find in each season, and what they see it eating. Each meal that they see proposes a link from an eater to its food. A teacher approves those links, marks the producers and other basic foods, and joins life stages into life cycles. A pupil then picks a species to remove, and predicts who will be lost. The service answers with the waves of losses, and marks the prediction. NOTES.md has the finer rules.

## Running it
You need Stet, Postgres 14 or later, and curl 7.82 or later. Typed into bash in the project's folder, these commands start the service on a new, empty database and wait until it's ready. When you've finished, `kill $!` stops it.

    export ADMIN_TOKEN=$(openssl rand -hex 16)
    stet build
    DATA=$(mktemp -d) kit/bin/with-database tmp/main > server.log 2>&1 &
    until curl -sf -o /dev/null 127.0.0.1:8080/healthz; do sleep 1; done

To keep your data from one run to the next, start it with `stet run` instead. For a real school, `stet release` builds the service in out/, and that uses the Postgres that DATABASE_URL names. ADMIN_TOKEN has to have at least 16 bytes. HOST and PORT say where the service listens, and HOSTS lists the names that it answers to.

## A first lesson
Type these commands in the same shell. The admin sets up a class and its teacher, who adds a pupil called Ann. She records two meals, and the teacher approves them. Then Ann predicts that only the tadpoles would be lost without algae.

    send() { curl -s -X "$2" "127.0.0.1:8080$3" -H "Authorization: Bearer $1" ${4:+--json} ${4:+"$4"}; echo; }
    token() { sed 's/.*"token":"\([^"]*\)".*/\1/'; }

    send $ADMIN_TOKEN POST /classes '{"name": "Year 5"}'
    TEACHER=$(send $ADMIN_TOKEN POST /classes/1/teachers '{"name": "Ms Reed"}' | token)
    ANN=$(send $TEACHER POST /pupils '{"name": "Ann"}' | token)

    send $ANN POST /species '{"name": "Algae"}'                                 # stage 1
    send $ANN POST /species '{"name": "Frog", "stages": ["tadpole", "adult"]}'  # stages 2 and 3
    send $ANN POST /species '{"name": "Diving beetle"}'                         # stage 4
    send $ANN POST /observations '{"season": "spring", "stage": 2, "eating": 1}'
    send $ANN POST /observations '{"season": "spring", "stage": 4, "eating": 2}'

    send $TEACHER PUT /stages/1/kind '{"kind": "producer"}'
    send $TEACHER PUT /links/1/status '{"status": "approved"}'
    send $TEACHER PUT /links/2/status '{"status": "approved"}'

    send $ANN GET /seasons/spring/chains
    send $ANN POST /experiments '{"season": "spring", "species": 1, "prediction": [2]}'

The last reply's `outcome` has the tadpole in wave 1 and the beetle in wave 2. Its `prediction` has the tadpole as `right`, and the beetle as `missed`.

## A life cycle
The lesson goes on. Frogs grow in a circle, from spawn to tadpole to adult. Spawn doesn't eat, so it lives on the adult that laid it.

    send $ANN POST /species/2/stages '{"name": "spawn"}'  # stage 5
    send $ANN POST /species '{"name": "Fallen insects"}'  # stage 6
    send $ANN POST /observations '{"season": "spring", "stage": 5}'
    send $ANN POST /observations '{"season": "spring", "stage": 3, "eating": 6}'

    send $TEACHER PUT /stages/6/kind '{"kind": "basic_food"}'
    send $TEACHER PUT /links/3/status '{"status": "approved"}'
    send $TEACHER PUT /stages/2/grows_from '{"stage": 5}'
    send $TEACHER PUT /stages/3/grows_from '{"stage": 2}'
    send $TEACHER PUT /stages/5/grows_from '{"stage": 3}'
    send $TEACHER PUT /stages/5/kind '{"kind": "non_feeding"}'

    send $ANN GET /seasons/spring/chains
    send $ANN POST /experiments '{"season": "spring", "span": "generations", "species": 1, "prediction": [2, 3]}'

There's a new chain of fallen insects, adult and spawn, in which spawn has `"grown": true`, since that step isn't eating. Without algae, the tadpole and then the beetle are lost to `hunger`, as before. The adult still has food, but it's lost in wave 3 with the cause `no_young`, and spawn follows in wave 4 with `hunger`.

## Approving in one go
The lesson goes on, with a summer pond dip. The teacher rejects the link that's wrong, then approves those that two people saw, and then the rest.

    BO=$(send $TEACHER POST /pupils '{"name": "Bo"}' | token)
    send $ANN POST /observations '{"season": "summer", "stage": 2, "eating": 1}'  # link 4
    send $BO POST /observations '{"season": "summer", "stage": 2, "eating": 1}'
    send $BO POST /observations '{"season": "summer", "stage": 4, "eating": 2}'   # link 5
    send $BO POST /observations '{"season": "summer", "stage": 1, "eating": 4}'   # link 6

    send $TEACHER PUT /links/6/status '{"status": "rejected"}'
    send $TEACHER POST /seasons/summer/approvals '{"seen_by": 2}'  # {"approved":[4],"pending":[5]}
    send $TEACHER POST /seasons/summer/approvals '{}'              # {"approved":[5],"pending":[]}

`approved` has the links that this request approved, and `pending` has all of that season's that are still pending. Both are in ascending order, and neither is paged. A link whose eater is `non_feeding` stays pending, however many people saw it, and the rest are still approved.

## Routes
Every route but `GET /healthz` takes a bearer token. A teacher's or a pupil's token also says which class it's about. "Class" below means any teacher or pupil.

| Who | Route | Body or query |
|-|-|-|
| Admin | `GET`, `POST /classes` | `name` |
| Admin | `GET`, `POST /classes/:class/teachers` | `name`. The reply has their token, which is shown once |
| Admin | `POST /teachers/:id/token` | Replaces the token |
| Teacher | `POST /pupils`, `POST /pupils/:id/token` | The same, for a pupil |
| Class | `GET /people` | |
| Class | `GET`, `POST /species` | `name`, and optionally `stages`, a list of names |
| Class | `POST /species/:id/stages` | `name` |
| Teacher | `PUT /species/:id/name`, `PUT /stages/:id/name` | `name` |
| Teacher | `PUT /stages/:id/kind` | `kind`: `consumer`, `producer`, `basic_food` or `non_feeding` |
| Teacher | `PUT`, `DELETE /stages/:id/grows_from` | `stage`, another of the same species. `GET /species` shows it as `grows_from` |
| Class | `POST /observations` | `season`, `stage`, and optionally `eating` (a stage) and `note` |
| Class | `GET /observations` | `?season=`, `?stage=` |
| Class | `GET /links` | `?season=`, `?status=` |
| Teacher | `PUT /links/:id/status` | `status`: `pending`, `approved` or `rejected` |
| Teacher | `POST /seasons/:season/approvals` | Optionally `seen_by`: how many different people must have seen a pending link for it to be approved. It's 1 or more, and 1 by default |
| Class | `GET /seasons/:season/web` | Each stage, its `foods` or the stage that it `lives_on`, whether it's fed, and a shortest chain that feeds it |
| Class | `GET /seasons/:season/chains` | Every whole chain, from its basic food upward. An entry that lives on the one before has `"grown": true` |
| Class | `POST /experiments` | `season`, `species`, `prediction` (a list of the stages that will be lost), and optionally `span`: `now`, the default, or `generations` |
| Class | `GET /experiments`, `GET /experiments/:id` | A pupil sees their own, and a teacher everyone's |
| Teacher | `DELETE /species/:id`, `/stages/:id`, `/observations/:id`, `/experiments/:id` | |

A season is `spring`, `summer`, `autumn` or `winter`. A list of `items` is a page. If it has a `next`, pass that as `?after=` to get the next page, and use `?limit=` to make pages smaller. An error is `{"error": …}`, often with a `code` or a `field`.

A write that's sent again within a day with the same `Idempotency-Key` header isn't done twice, apart from replacing a token. If the first reply had a token, the repeat gets 409 `already_done`.

A write takes its settings from its body. A POST, PUT or DELETE that has a query parameter gets 400, with the first one's name as `field`, or 401 without a valid token. A bare `?` is no query, and a read ignores a parameter that it doesn't know.

## Names
A name is kept as it was typed. A species, or a stage within a species, gets 409 `name_taken` if its name is the twin of another's, which means that they differ only in case, spacing or invisible characters. Spacing means the number and kind of spaces in a gap, and those around a name. Spaces and invisible characters are those that Unicode calls white space and default ignorable.

A name doesn't say its language, so I, i, İ and ı all count as the same letter, even with an accent or a dot that's typed separately. That makes twins of "Balık" and "BALIK", but also of different words, such as "Kır" and "Kir".

A missing space, punctuation or an accent makes a different name, so "Waterflea" can be listed beside "Water flea". So does a character that merely looks like another, such as a Cyrillic "о" in "Frog", or a symbol that's drawn blank, such as the empty Braille cell.

## Limits
| What | Limit | Past it |
|-|-|-|
| A class | 200 pupils, 500 life stages and 10,000 links | 409 `quota` |
| A person | 2,000 observations and 500 experiments | 409 `quota` |
| A name | One line of 1 to 60 characters, with no control characters and at least one that shows | 400, with its `field` |
| A note | 1,000 characters, with no NUL | 400, with its `field` |
| A request's body | 64 KiB | 413 |
| A page | 100 items, or 30 experiments. A page of chains also ends once it has 1,000 stages | The page has a `next`, and a larger `?limit=` gets 400 |
| A class's requests at once, on each server | Four from its pupils, and four from its teachers | The rest wait their turn |
| Waiting for a turn | 30 seconds | 503 `busy`, with a Retry-After header |
| A whole request, including that wait | 60 seconds | It's cut short |

Whoever runs the service should also know these limits:
- Classes share a server's 16 database connections, and each can use eight, so several stalled classes can hold up the rest. To allow more, set SQL_POOL, as in `SQL_POOL=48`, and keep the total for all servers under Postgres's `max_connections`.
- Nothing limits the bytes that are stored, or the writes in a day, so watch the database's disk. The reply to each write that has an `Idempotency-Key` is kept there for a day. On the largest web, that comes to about 270 MB for one pupil's 500 experiments, and about 54 GB for a class of 200, on top of the experiments themselves. Even that isn't a ceiling, since a teacher's edits have no quota, and deleting experiments makes room for more.

A teacher may meet these in a lesson:
- One pupil may add all of a class's stages, though a teacher can delete them.
- A link goes with its last observation, even if it was approved or rejected. To keep a rejection, keep the observation.
- A pupil may repeat an experiment after seeing its answer, and the teacher sees both.
- Each season is worked out by itself, so a larva that's fed only in spring doesn't support a summer adult. If that adult is `non_feeding`, it's unfed in summer until the larva is fed in summer too.
- Pages of chains may miss a chain that's added between them. If a page's last chain has been broken since, asking for the next page gets 409 `web_changed`.
- Renaming a species renames its stage only if it has just one, and that has exactly the species' old name. Renaming a stage never renames its species.

## What's proved, and what's tested
The proofs cover working out an answer from the rows that were read for a season. They don't show that a request gets an answer, since it could still be refused, panic or run out of time. These statements are proved for every web:
- **The web** has just the links and marks that were read. A stage that doesn't feed lives on the first stage back along the joins that does, if that's in the web. In what follows, this counts as eating it.
- **A stage is fed** exactly when a chain leads from it to a producer or another basic food, so no loop feeds itself. The chain that's shown is a shortest one.
- **The waves** of `now` have exactly the stages that lose their last chain, once each, and no wave is empty. A stage falls one wave after the last lost stage below it in the web that's left, or else in wave 1. Stages in a loop with it don't count.
- **Looking further ahead** begins with the waves of `now`, and loses nobody twice or without cause. Every survivor still has a chain of survivors, and hasn't lost its earlier stage.
- **An outcome** accounts for each stage as just one of removed, lost, already unfed or still fed. A guess is right exactly when it's in a wave, and every loss that wasn't guessed is shown as missed.
- **The chains** that are listed are real and whole, and paging through an unchanged web skips and repeats none. Carrying the place from page to page, in `next`, is only tested.

One step of approving in one go is proved too: it chooses exactly the pending links that enough people saw and whose eater feeds. Finding those facts and saving the choice are only tested.

At each commit, the database checks that every link has an observation in its season, every species has a stage, and a stage only grows from another of its species. It also checks that the eater in an approved link feeds, and that no saved experiment is edited.

The compiler checks that each statement takes its rows from src/access.stet, and that the experiments' code can't use the functions there that write species, stages, links or observations.

Everything else is only tested:
- **Reading rows, saving an answer and sending it** are tested by generated lessons, which go through the server and Postgres and are compared with a slow model. This covers which links feed anyone, and that approving in one go never overturns a rejection.
- **Privacy** is tested on every route, for who may call it and for a replaced token. Other tests check that no reply depends on a classmate's experiment or another class's work, apart from gaps in ids.
- **Names** are tested with all of Unicode's letters, spaces and invisible characters, and edits to the list of species are compared with a model.
- **Refusals and mishaps** are tested, including that a refused request saves nothing. The tests cover races, retries, a busy class, a database outage and upgrading an older database.
- **Speed** is tested at the limits. With 400,000 observations, a web or its chains take under three seconds, and thirty experiments at once take under ten. Approving 10,000 links takes under ten seconds, and an experiment on a life cycle of 498 stages takes under two.

To check all of this, run `stet prove --thorough` and then `stet test --thorough --scripts`.
