#!/usr/bin/env python3
"""With the most observations, a lesson is quick even if they're of only a few of the stages.

Of the three most_observations scripts, only this one holds a lesson on tables that still have all
of their keys and rules. Its spreads are those that took ten seconds for a web, before the migration
expect_many_observed_stages.
"""
from lessons import LessonClass
from served import psql, run, stop_autovacuum


def try_each():
    stop_autovacuum("observation")
    full = LessonClass()  # The database is empty, so its stages' ids count from 1.
    for seen, upkeep in [(10, "vacuum analyze"), (1, "vacuum analyze"), (20, "analyze")]:
        psql("delete from observation where food_id is null; vacuum full observation")
        full.use_up_observations("'spring'", stage=f"1 + n % {seen}", order="order by n, id")
        psql(f"{upkeep} observation, link, stage, species")
        full.hold_lesson(web_size=max(seen, 2))


run(try_each)
