#!/usr/bin/env python3
"""Times a lesson in a class that has the most observations, of only a few of its stages."""
import time
from concurrent.futures import ThreadPoolExecutor

from served import ADMIN, call, post, psql, run

STAGES, PUPILS, OBSERVATIONS_EACH = 500, 200, 2_000
PUPILS_AT_ONCE = 30


def within(seconds, *request):
    began = time.monotonic()
    reply = call(*request)
    took = time.monotonic() - began
    assert took < seconds, (request[1:3], round(took, 1))
    return reply


def add_class():
    """The database is empty, so each table's ids count from 1."""
    post(ADMIN, "/classes", {"name": "Year 5"})
    teacher = post(ADMIN, "/classes/1/teachers", {"name": "Ms Reed"})["token"]
    pupils = [post(teacher, "/pupils", {"name": f"Pupil {n}"})["token"] for n in range(PUPILS)]
    for n in range(STAGES):
        post(teacher, "/species", {"name": f"Species {n}"})

    call(teacher, "PUT", "/stages/1/kind", {"kind": "producer"}, 204)
    post(teacher, "/observations", {"season": "spring", "stage": 2, "eating": 1})
    call(teacher, "PUT", "/links/1/status", {"status": "approved"}, 204)
    return teacher, pupils


def hold_lesson(teacher, pupils, web_size):
    # Postgres may plan a statement anew once a connection has run it five times.
    for _ in range(10):
        web = within(3, teacher, "GET", "/seasons/spring/web")["stages"]
        assert [stage["is_fed"] for stage in web] == [True] * 2 + [False] * (web_size - 2)
        assert len(within(3, teacher, "GET", "/seasons/spring/chains")["items"]) == 1

    experiment = {"season": "spring", "species": 1, "prediction": [2]}
    with ThreadPoolExecutor(PUPILS_AT_ONCE) as pool:
        replies = pool.map(
            lambda pupil: within(10, pupil, "POST", "/experiments", experiment, 201),
            pupils[:PUPILS_AT_ONCE],
        )
        within(3, teacher, "POST", "/observations", {"season": "spring", "stage": 1}, 201)
        for outcome in (reply["outcome"] for reply in replies):
            assert len(outcome["waves"]) == 1 and len(outcome["already_unfed"]) == web_size - 2
            assert [stage["id"] for stage in outcome["prediction"]["right"]] == [2]


def try_each():
    psql("alter table observation set (autovacuum_enabled = off)")
    teacher, pupils = add_class()
    for seen, upkeep in [(10, "vacuum analyze"), (1, "vacuum analyze"), (20, "analyze")]:
        psql(f"""
            delete from observation where food_id is null;
            vacuum full observation;
            insert into observation (class_id, observer_id, season, stage_id, note)
            select class_id, id, 'spring', 1 + n % {seen}, ''
            from person, generate_series(1, {OBSERVATIONS_EACH}) n where role = 'pupil';
            {upkeep}""")
        hold_lesson(teacher, pupils, web_size=max(seen, 2))


run(try_each)
