#!/usr/bin/env python3
"""With the most observations, every route that reads them is quick.

Of the three most_observations scripts, only this one calls each of those routes. Its observations
are spread evenly over all the stages, and Postgres has fresh statistics.
"""
from classes import STAGES, FullClass
from served import call, each_call_within, expect_quota, post, psql, run

MOST_SECONDS = 3  # The slowest call takes about 0.1 s, which leaves room for a busy machine.


@each_call_within(MOST_SECONDS)
def fill_and_call():
    full = FullClass()  # The database is empty, so each table's ids count from 1.
    teacher, pupils = full.teacher, full.pupils

    # The sightings are of one stage after another.
    full.use_up_observations("'summer'", stage=f"ntile({STAGES}) over (order by id)")
    psql("analyze observation, link, stage, species")
    expect_quota(pupils[-1], "/observations", {"season": "summer", "stage": 1})
    assert len(call(teacher, "GET", "/seasons/summer/web")["stages"]) == STAGES

    # These are the other calls that read observations, by a statement, a rule or a foreign key.
    seen = post(teacher, "/observations", {"season": "summer", "stage": STAGES, "eating": 1})
    full.mark([1], "producer")
    assert call(teacher, "POST", "/seasons/summer/approvals", {})["approved"] == [1]
    call(teacher, "PUT", "/links/1/status", {"status": "pending"}, 204)
    call(teacher, "PUT", "/links/1/status", {"status": "approved"}, 204)
    assert call(teacher, "GET", "/links")["items"][0]["observations"] == 1
    assert len(call(teacher, "GET", "/seasons/summer/chains")["items"][0]) == 2
    assert call(teacher, "GET", "/seasons/winter/web")["stages"] == []
    assert call(teacher, "GET", "/observations?season=winter")["items"] == []
    assert len(call(teacher, "GET", f"/observations?stage={STAGES}")["items"]) == 100

    ran = post(pupils[0], "/experiments", {"season": "summer", "species": 1, "prediction": []})
    assert [stage["id"] for stage in ran["outcome"]["prediction"]["missed"]] == [STAGES]
    call(teacher, "DELETE", f"/observations/{seen['id']}", status=204)
    call(teacher, "DELETE", f"/species/{STAGES}", status=409)


run(fill_and_call)
