#!/usr/bin/env python3
"""Approves in one go all the links that a class may have, whatever Postgres knows of its tables."""
from served import ADMIN, all_items, call, each_call_within, post, psql, run

STAGES, LINKS, OBSERVATIONS_EACH = 500, 10_000, 2_000
MOST_SECONDS = 10


def fill_and_approve(season):
    class_id = post(ADMIN, "/classes", {"name": "Year 5"})["id"]
    teacher = post(ADMIN, f"/classes/{class_id}/teachers", {"name": "Ms Reed"})["token"]
    names = [f"Pupil {n}" for n in range(LINKS // OBSERVATIONS_EACH)]
    pupils = [post(teacher, "/pupils", {"name": name})["id"] for name in names]
    post(teacher, "/species", {"name": "Mayfly", "stages": [f"instar {n}" for n in range(STAGES)]})

    # largest.py sends as many observations by requests, which is slower.
    psql(f"""
        with own as (select id from stage where class_id = {class_id}),
        added as (
          insert into link (class_id, season, eater_id, food_id, status)
          select {class_id}, '{season}', eater.id, food.id, 'pending' from own eater, own food
          order by food.id, eater.id limit {LINKS} returning *)
        insert into observation (class_id, observer_id, season, stage_id, food_id, note)
        select class_id, (array{pupils})[1 + id % {len(pupils)}], season, eater_id, food_id, ''
        from added""")

    ids = [link["id"] for link in all_items(teacher, "/links")]
    path = f"/seasons/{season}/approvals"
    with each_call_within(MOST_SECONDS):
        assert call(teacher, "POST", path, {"seen_by": 2}) == {"approved": [], "pending": ids}
        assert call(teacher, "POST", path, {}) == {"approved": ids, "pending": []}
    assert [link["status"] for link in all_items(teacher, "/links")] == ["approved"] * LINKS


def try_both():
    psql("alter table link set (autovacuum_enabled = off)")
    psql("alter table observation set (autovacuum_enabled = off)")
    fill_and_approve("spring")

    # Postgres now expects another class, or another season, to have next to no rows.
    psql("analyze link, observation, stage")
    fill_and_approve("summer")


run(try_both)
