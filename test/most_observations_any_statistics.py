#!/usr/bin/env python3
"""With the most observations, a lesson is quick whatever Postgres knows of its tables.

Of the three most_observations scripts, only this one tries statistics that are missing or stale,
spreads that are drawn over stages and seasons, and observations that are nearly all of one link.
"""
import random

from classes import OBSERVATIONS_EACH, PUPILS, STAGES
from lessons import LessonClass
from served import call, each_call_within, post, psql, run, stop_autovacuum

SEASONS = ["spring", "summer", "autumn", "winter"]
TABLES = ["observation", "link", "stage", "species"]

# After these, Postgres has statistics on no class or only on the one before, then on this class
# too, and then it can also read from an index alone.
UPKEEP = ["", f"analyze {', '.join(TABLES)}", f"vacuum {', '.join(TABLES)}"]


def next_class():
    psql("truncate observation, link")
    return LessonClass()


def try_sightings(draw, stage_count):
    full = next_class()
    seasons = draw.sample(SEASONS, draw.randint(1, len(SEASONS)))
    stages = draw.sample(full.stages, stage_count)

    # Either everyone goes round the stages, or they're seen one after another.
    place = draw.choice([f"n % {stage_count}", f"ntile({stage_count}) over () - 1"])
    print(f"{stage_count} stages in {seasons}, by {place}")
    full.use_up_observations(
        season=f"(array{seasons})[1 + id % {len(seasons)}]",
        stage=f"(array{stages})[1 + {place}]",
        order="order by n",
    )

    webs = {season: set(stages if season in seasons else []) for season in SEASONS}
    webs["spring"].update(full.stages[:2])
    for upkeep in UPKEEP:
        psql(upkeep)
        full.hold_lesson(len(webs["spring"]))
        for season, expected in webs.items():
            with each_call_within(3):
                web = call(full.teacher, "GET", f"/seasons/{season}/web")["stages"]
            assert [stage["id"] for stage in web] == sorted(expected)


def try_one_meal():
    """Everyone sees the same meal, and then the teacher sees a page of others."""
    full = next_class()
    food, eater = full.stages[:2]
    full.use_up_observations("'spring'", eater, food)
    psql("analyze observation")
    for other in full.stages[2:101]:
        post(full.teacher, "/observations", {"season": "spring", "stage": other, "eating": food})

    with each_call_within(1):
        links = call(full.teacher, "GET", "/links")["items"]
    assert [link["observations"] for link in links] == [PUPILS * OBSERVATIONS_EACH + 1] + [1] * 99
    full.hold_lesson(web_size=101)


def try_all():
    stop_autovacuum(*TABLES)

    # Checking the rules and these keys for each row would take most of the script's time.
    psql("alter table observation disable trigger user; alter table link disable trigger user")
    for column in ["observer_id", "stage_id"]:
        psql(f"alter table observation drop constraint observation_class_id_{column}_fkey")

    draw = random.Random(1)
    for stage_count in [1, 12, STAGES]:
        try_sightings(draw, stage_count)

    try_one_meal()


run(try_all)
