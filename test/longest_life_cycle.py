#!/usr/bin/env python3
"""Gives one species all the stages that fit, and sees that looking further ahead is quick."""
from served import ADMIN, call, each_call_within, post, psql, run

STAGES, LINKS = 498, 10_000
MOST_SECONDS = 2


class Pond:
    """A class with two producers, and a species whose stages each grow from the one before."""

    def __init__(self):
        self.id = post(ADMIN, "/classes", {"name": "Year 5"})["id"]
        teacher = post(ADMIN, f"/classes/{self.id}/teachers", {"name": "Ms Reed"})
        self.teacher_id, self.token = teacher["id"], teacher["token"]
        algae, weed = [post(self.token, "/species", {"name": n}) for n in ["Algae", "Pondweed"]]
        self.algae_species = algae["id"]
        self.algae, self.weed = algae["stages"][0]["id"], weed["stages"][0]["id"]
        self.mark([self.algae, self.weed], "producer")

        mayfly = {"name": "Mayfly", "stages": [f"instar {n}" for n in range(STAGES)]}
        self.stages = [stage["id"] for stage in post(self.token, "/species", mayfly)["stages"]]
        for earlier, stage in zip(self.stages, self.stages[1:]):
            call(self.token, "PUT", f"/stages/{stage}/grows_from", {"stage": earlier}, 204)

    def mark(self, stages, kind):
        for stage in stages:
            call(self.token, "PUT", f"/stages/{stage}/kind", {"kind": kind}, 204)

    def approve(self, links):
        """Each is an eater and its food. largest.py sends as many by requests, which is slower."""
        psql(f"""
            with added as (
              insert into link (class_id, season, eater_id, food_id, status)
              select {self.id}, 'spring', *, 'approved' from (values {str(links)[1:-1]}) pairs
              returning *)
            insert into observation (class_id, observer_id, season, stage_id, food_id, note)
            select class_id, {self.teacher_id}, season, eater_id, food_id, '' from added""")

    def expect_each_stage_lost(self, causes):
        body = {"season": "spring", "species": self.algae_species, "prediction": self.stages}
        ran = post(self.token, "/experiments", {**body, "span": "generations"})
        waves = ran["outcome"]["waves"]
        assert [wave["wave"] for wave in waves] == list(range(1, STAGES + 1))
        assert [[one["id"] for one in wave["lost"]] for wave in waves] == [[s] for s in self.stages]
        assert [wave["cause"] for wave in waves] == causes


def lose_grazers():
    pond = Pond()
    pond.approve([(pond.stages[0], pond.algae)] + [(stage, pond.weed) for stage in pond.stages[1:]])
    pond.expect_each_stage_lost(["hunger"] + ["no_young"] * (STAGES - 1))


def lose_longest_chain():
    """Each stage eats the next, and some before it. So each loss leaves a huge web to look over."""
    pond = Pond()
    stages = pond.stages
    links = [(stages[0], pond.algae)] + list(zip(stages[1:], stages[2:] + [pond.weed]))
    links += [(stages[at], stages[food]) for at in reversed(range(STAGES)) for food in range(at)]
    pond.approve(links[:LINKS])
    pond.expect_each_stage_lost(["hunger"] + ["no_young"] * (STAGES - 1))


def lose_by_turns():
    """Every other stage doesn't feed, so hunger follows each wave of no young."""
    pond = Pond()
    feeders = pond.stages[1::2]
    pond.mark(pond.stages[2::2], "non_feeding")
    links = [(pond.stages[0], pond.algae)] + list(zip(feeders, feeders[1:] + [pond.weed]))
    links += [(eater, food) for eater in reversed(feeders) for food in pond.stages if food < eater]
    pond.approve(links[:LINKS])
    pond.expect_each_stage_lost(["hunger", "no_young"] * (STAGES // 2))


def live_on_the_first():
    """Only the first stage feeds, so each of the others has to go all the way back to it."""
    pond = Pond()
    first, *rest = pond.stages
    pond.mark(rest, "non_feeding")
    pond.approve([(first, pond.algae)] + [(first, stage) for stage in rest])
    web = call(pond.token, "GET", "/seasons/spring/web")["stages"]
    assert [stage["id"] for stage in web] == [pond.algae] + pond.stages
    assert [stage["lives_on"] for stage in web[2:]] == [first] * len(rest)
    chains = call(pond.token, "GET", "/seasons/spring/chains")["items"]
    assert [chain[2]["id"] for chain in chains if chain[2]["grown"]] == rest[:100]
    assert call(pond.token, "DELETE", f"/stages/{first}", status=409)["code"] == "observed"
    call(pond.token, "DELETE", f"/stages/{rest[0]}/grows_from", status=204)


def try_each():
    for scene in [lose_grazers, lose_longest_chain, lose_by_turns, live_on_the_first]:
        with each_call_within(MOST_SECONDS):
            scene()


run(try_each)
