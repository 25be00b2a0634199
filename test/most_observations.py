#!/usr/bin/env python3
"""Gives a class all the observations that its pupils may make, and sees that calls stay quick."""
from served import ADMIN, call, each_call_within, expect_quota, post, psql, run

STAGES, PUPILS, OBSERVATIONS_EACH = 500, 200, 2_000
MOST_SECONDS = 3  # The slowest call takes about 0.1 s, which leaves room for a busy machine.


def use_up_observations():
    """Adds summer sightings of one stage after another. As requests, they would take minutes."""
    psql(f"""
        insert into observation (class_id, observer_id, season, stage_id, note)
        select class_id, id, 'summer', ntile({STAGES}) over (order by id), ''
        from person, generate_series(1, {OBSERVATIONS_EACH}) where role = 'pupil';
        analyze observation, link, stage, species""")


@each_call_within(MOST_SECONDS)
def fill_and_call():
    # The database is empty, so each table's ids count from 1.
    post(ADMIN, "/classes", {"name": "Year 5"})
    teacher = post(ADMIN, "/classes/1/teachers", {"name": "Ms Reed"})["token"]
    pupils = [post(teacher, "/pupils", {"name": f"Pupil {n}"})["token"] for n in range(PUPILS)]
    for n in range(STAGES):
        post(teacher, "/species", {"name": f"Species {n}"})

    use_up_observations()
    expect_quota(pupils[-1], "/observations", {"season": "summer", "stage": 1})
    assert len(call(teacher, "GET", "/seasons/summer/web")["stages"]) == STAGES

    # These are the other calls that read observations, by a statement, a rule or a foreign key.
    seen = post(teacher, "/observations", {"season": "summer", "stage": STAGES, "eating": 1})
    call(teacher, "PUT", "/stages/1/kind", {"kind": "producer"}, 204)
    assert call(teacher, "POST", "/seasons/summer/approvals", {})["approved"] == [1]
    call(teacher, "PUT", "/links/1/status", {"status": "pending"}, 204)
    call(teacher, "PUT", "/links/1/status", {"status": "approved"}, 204)
    assert call(teacher, "GET", "/links")["items"][0]["observations"] == 1
    assert len(call(teacher, "GET", "/seasons/summer/chains")["items"][0]) == 2
    assert call(teacher, "GET", "/seasons/winter/web")["stages"] == []
    assert call(teacher, "GET", "/observations?season=winter")["items"] == []
    assert len(call(teacher, "GET", f"/observations?stage={STAGES}")["items"]) == 100

    ran = post(pupils[0], "/experiments", {"season": "summer", "species": 1, "prediction": []})
    assert [stage["id"] for stage in ran["outcome"]["prediction"]["missed"]] == [STAGES]
    call(teacher, "DELETE", f"/observations/{seen['id']}", status=204)
    call(teacher, "DELETE", f"/species/{STAGES}", status=409)


run(fill_and_call)
