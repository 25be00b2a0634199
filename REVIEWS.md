# Reviews

## 2027-01-08, at 40ad9a9
One small bug, in names. None was found in webs, chains, experiments or approving in one go.

### Bug: Turkish names that differ only in case are both accepted
- **Input:** `POST /species` with `{"name": "Balık"}` (fish), and then with `{"name": "BALIK"}`, the same word in capitals. Or `İribaş` (tadpole), and then `iribaş`.
- **Right answer:** the second gets 409 `name_taken`. NOTES.md's rule 11 forbids names that differ only in case, and README.md gives no exception for a language.
- **What it did:** both got 201. Renaming another species to `BALIK` beside `Balık` got 204, and a species with the stages `["iribaş", "İribaş"]` got 201. With both fish eating Algae, and Heron eating both, removing `Balık` gave no waves and marked the guess Heron wrong.

### For the owner to decide
Each of these was seen, and breaks no written rule.
1. **Look-alike names still split one creature in two,** with the same wrong mark for Heron. README.md names a Cyrillic "о" and the empty Braille cell. Likelier by accident is `Daubenton's bat` beside `Daubenton’s bat`, with a curly apostrophe. `ミジンコ` beside `ﾐｼﾞﾝｺ` is accepted too, and so is `Frog` beside `"\u202egorF"`, whose first character reverses the rest. Should these be twins?
2. **A rejection goes with the link's last observation.** Reject a link, delete the mistaken observation, and have another pupil record the same thing. It's a new pending link, and approving in one go approves it. Should the rejection be remembered?
3. **A misplaced threshold approves everything.** `POST /seasons/spring/approvals?seen_by=2` with `{}` approved a link that one person saw, and undoing that takes a request for each link. A misspelt field in the body gets 400. Should this too?
4. **A link whose eater is `non_feeding` stays in `pending`,** and the reply doesn't say why. This is NOTES.md's open question.
5. **A `non_feeding` adult midge is unfed in autumn if its larva was seen only in spring,** and so is what eats only that adult. README.md says so, but it's an ordinary way to find an insect.
6. **Pupils can fill the disk that all classes share.** 200 experiments on 500 stages with the longest names, each with an `Idempotency-Key`, stored 109 MB of replies in 18 seconds. That agrees with README.md's estimate.

### What was tried
All of it ran against `stet run`, on Postgres 15. Nothing panicked.
- 300 random lessons, compared with a model written for this review: about 17,000 experiments over both spans, 7,800 approvals in one go, and 4,500 webs with all their pages of chains. They had loops, joins, kinds, rejections and deletes.
- Odd values of `seen_by`, seasons, cursors, limits, names and notes. A stranger, the admin, a pupil and another class's teacher. A key that's repeated, reused, or sent eight times at once.
- A minute of nine callers reading, observing, approving, marking and deleting in one class. Two approvals in one go raced with a rejection, 100 times.
- Killing the server during 900 observations with keys, and sending them all again after a restart. Each was saved once.
- 500 stages and 10,000 links, also with stale statistics on observations: approving them all took at most 0.4 s, and a web or an experiment 0.05 s. A class with 400,000 observations, paging chains of 492 stages, and 200 pupils running an experiment at once.
- Breaking, by psql, each of the five rules that README.md says the database checks. Each was refused.

## 2027-01-08, at 4e3f644
A second review of the same code, which looked where the one above didn't. One bug, in speed, which only a class near its limits would meet. No wrong answer or lost data was found.

### Bug: with 400,000 observations of a few stages, a web takes ten seconds and most of a lesson's experiments are refused
- **Input:** on an empty database, a class of 200 pupils with 500 species of one stage each. The first is a producer, and the second eats it in an approved spring link. Each pupil records 2,000 spring sightings, going round the first ten stages, and the other 490 are never seen. Then `GET /seasons/spring/web`, and then 30 pupils each send `POST /experiments` at once, removing the first species. All of it went through the API, with Postgres's usual settings and its own autovacuum.
- **Right answer:** this web of ten stages and one link comes in well under a second, and all 30 experiments get 201. The class is within every limit, and README.md says that one with the most observations is tested. test/most_observations.py allows three seconds for as many, spread over all 500 stages.
- **What it did:** the web, its chains and one experiment each took nearly 10 s, every time. Of the 30 experiments, 6 got 201, after 10 to 59 s, and 24 got 503. The teacher's observation, sent a second after them, took 38 s.
- **How far it reaches,** with the sightings inserted by psql and then `vacuum analyze`: 300,000 took 8 s, but 250,000 took 0.04 s. 400,000 took 10 s when they were of 15 stages, and 0.01 s when of 20 or 40, though those took 11 s until the vacuum. With 100 species in the list it took 2 s. A small class in the same database stayed quick.

### For the owner to decide
Each of these was seen, and is as NOTES.md's exact rules have it, or isn't covered by them.
1. **`Water flea` and `Waterflea` are both accepted,** and so are `Pond skater` and `Pond-skater`, and Greek `Νερόφιδο` and `ΝΕΡΟΦΙΔΟ`, whose capitals drop the accent as usual. Rule 11 and README.md say that names can't differ only in "spacing", but the exact rule only makes a run of spaces count as one. Should a missing space count too?
2. **A pupil can copy the answer from their own first try.** An empty prediction lists every loss as `missed`, and sending those back gets full marks. The teacher sees both experiments, but the second isn't marked as a repeat. Does that matter, if the marks are used?
3. **Paging can miss a chain without warning.** A link was approved between two pages, and its chain, which sorts before the cursor, was on neither. There was no 409 `web_changed`, since the cursor's own chain still stood. README.md only promises this for an unchanged web. Should any change get the 409?
4. **Four stalled classes keep all the others waiting.** With three classes' writes held up by psql, another's `GET /people` took 0.01 s. With four it waited until they were let go, since a server has 16 connections. Should README.md mention SQL_POOL?
5. **A misspelling can outlive its correction.** Add `Frgo`, give it a second stage, and rename the species `Frog`. Its first stage is still `Frgo`, until that's renamed too. Should it follow?

### What was tried
All of it ran on `stet run`'s Postgres 15, with further copies of tmp/main in schemas of their own. Nothing panicked.
- Two copies of the server on one database, racing twin names, one `Idempotency-Key`, approving in one go and the last places for pupils. A token replaced on one copy while it was writing through the other.
- Cutting database connections about 1,000 times during 1,200 observations with keys, retried on either copy. Each was saved once.
- Upgrading databases that were written by real builds of 56d4a5f and ee85995, with their twin and blank names and their keys. All read as before. An old copy that's left running gets 500 on `GET /species` once a stage is `non_feeding`. Then `pg_dump` and a restore, after which it read the same, and a link with no observation was still refused.
- A key repeated after its row was deleted or renamed, after a new token, and by a classmate. Bodies that are empty, deeply nested, too large or not UTF-8, or have a field twice. Case and accents in German, Greek, Russian, Georgian and Korean names. Quotes, backslashes and emoji in a saved experiment's names.
- The largest class arriving among 1,000 others, before Postgres had statistics on it. Statistics that were missing, stale or lopsided, which found the bug. Twenty classes in a lesson at once, callers that never read their replies, and a loop of 498 stages with the longest names.
