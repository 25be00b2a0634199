#!/usr/bin/env python3
"""Times a lesson in a class that has the most observations, of only a few of its stages."""
from lessons import LessonClass
from served import psql, run, stop_autovacuum


def try_each():
    stop_autovacuum("observation")
    full = LessonClass()  # The database is empty, so its stages' ids count from 1.
    for seen, upkeep in [(10, "vacuum analyze"), (1, "vacuum analyze"), (20, "analyze")]:
        psql("delete from observation where food_id is null; vacuum full observation")
        full.use_up_observations("'spring'", stage=f"1 + n % {seen}", order="order by n, id")
        psql(f"{upkeep} observation, link, stage, species")
        full.hold_lesson(web_size=max(seen, 2))


run(try_each)
