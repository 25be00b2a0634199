# Reviews

## 2027-01-08, at 40ad9a9
One small bug, in names. None was found in webs, chains, experiments or approving in one go.

### Bug: Turkish names that differ only in case are both accepted
- **Input:** `POST /species` with `{"name": "Balık"}` (fish), and then with `{"name": "BALIK"}`, the same word in capitals. Or `İribaş` (tadpole), and then `iribaş`.
- **Right answer:** the second gets 409 `name_taken`. NOTES.md's rule 11 forbids names that differ only in case, and README.md gives no exception for a language.
- **What it did:** both got 201. Renaming another species to `BALIK` beside `Balık` got 204, and a species with the stages `["iribaş", "İribaş"]` got 201. With both fish eating Algae, and Heron eating both, removing `Balık` gave no waves and marked the guess Heron wrong.

### For the owner to decide
Each of these was seen, and breaks no written rule.
1. **Look-alike names still split one creature in two,** with the same wrong mark for Heron. README.md names a Cyrillic "о" and the empty Braille cell. Likelier by accident is `Daubenton's bat` beside `Daubenton’s bat`, with a curly apostrophe. `ミジンコ` beside `ﾐｼﾞﾝｺ` is accepted too, and so is `Frog` beside `"\u202egorF"`, whose first character reverses the rest. Should these be twins?
2. **A rejection goes with the link's last observation.** Reject a link, delete the mistaken observation, and have another pupil record the same thing. It's a new pending link, and approving in one go approves it. Should the rejection be remembered?
3. **A misplaced threshold approves everything.** `POST /seasons/spring/approvals?seen_by=2` with `{}` approved a link that one person saw, and undoing that takes a request for each link. A misspelt field in the body gets 400. Should this too?
4. **A link whose eater is `non_feeding` stays in `pending`,** and the reply doesn't say why. This is NOTES.md's open question.
5. **A `non_feeding` adult midge is unfed in autumn if its larva was seen only in spring,** and so is what eats only that adult. README.md says so, but it's an ordinary way to find an insect.
6. **Pupils can fill the disk that all classes share.** 200 experiments on 500 stages with the longest names, each with an `Idempotency-Key`, stored 109 MB of replies in 18 seconds. That agrees with README.md's estimate.

### What was tried
All of it ran against `stet run`, on Postgres 15. Nothing panicked.
- 300 random lessons, compared with a model written for this review: about 17,000 experiments over both spans, 7,800 approvals in one go, and 4,500 webs with all their pages of chains. They had loops, joins, kinds, rejections and deletes.
- Odd values of `seen_by`, seasons, cursors, limits, names and notes. A stranger, the admin, a pupil and another class's teacher. A key that's repeated, reused, or sent eight times at once.
- A minute of nine callers reading, observing, approving, marking and deleting in one class. Two approvals in one go raced with a rejection, 100 times.
- Killing the server during 900 observations with keys, and sending them all again after a restart. Each was saved once.
- 500 stages and 10,000 links, also with stale statistics on observations: approving them all took at most 0.4 s, and a web or an experiment 0.05 s. A class with 400,000 observations, paging chains of 492 stages, and 200 pupils running an experiment at once.
- Breaking, by psql, each of the five rules that README.md says the database checks. Each was refused.
