#!/usr/bin/env python3
"""Approves in one go all the links that a class may have, whatever Postgres knows of its tables."""
from classes import LINKS, OBSERVATIONS_EACH, STAGES, Class
from served import all_items, call, each_call_within, psql, run, stop_autovacuum

MOST_SECONDS = 10


def fill_and_approve(season):
    full = Class()
    full.add_pupils(f"Pupil {n}" for n in range(LINKS // OBSERVATIONS_EACH))
    stages = full.add_species("Mayfly", [f"instar {n}" for n in range(STAGES)])
    meals = [(eater, food) for food in stages for eater in stages]
    full.insert_links(meals[:LINKS], season, "pending", full.pupil_ids)

    teacher = full.teacher
    ids = [link["id"] for link in all_items(teacher, "/links")]
    path = f"/seasons/{season}/approvals"
    with each_call_within(MOST_SECONDS):
        assert call(teacher, "POST", path, {"seen_by": 2}) == {"approved": [], "pending": ids}
        assert call(teacher, "POST", path, {}) == {"approved": ids, "pending": []}
    assert [link["status"] for link in all_items(teacher, "/links")] == ["approved"] * LINKS


def try_both():
    stop_autovacuum("link", "observation")
    fill_and_approve("spring")

    # Postgres now expects another class, or another season, to have next to no rows.
    psql("analyze link, observation, stage")
    fill_and_approve("summer")


run(try_both)
