#!/usr/bin/env python3
"""Times a lesson in a class that has the most observations, of only a few of its stages."""
from lessons import OBSERVATIONS_EACH, FullClass
from served import psql, run


def try_each():
    psql("alter table observation set (autovacuum_enabled = off)")
    full = FullClass()  # The database is empty, so its stages' ids count from 1.
    for seen, upkeep in [(10, "vacuum analyze"), (1, "vacuum analyze"), (20, "analyze")]:
        psql(f"""
            delete from observation where food_id is null;
            vacuum full observation;
            insert into observation (class_id, observer_id, season, stage_id, note)
            select class_id, id, 'spring', 1 + n % {seen}, ''
            from person, generate_series(1, {OBSERVATIONS_EACH}) n where role = 'pupil';
            {upkeep} observation, link, stage, species""")
        full.hold_lesson(web_size=max(seen, 2))


run(try_each)
