#!/usr/bin/env python3
"""Gives one species all the stages that fit, and sees that looking further ahead is quick."""
from classes import LINKS, STAGES, Class
from served import call, each_call_within, post, run

INSTARS = STAGES - 2
MOST_SECONDS = 2


class Pond(Class):
    """A class with two producers, and a species whose stages each grow from the one before."""

    def __init__(self):
        super().__init__()
        [self.algae], [self.weed] = self.add_species("Algae"), self.add_species("Pondweed")
        self.mark([self.algae, self.weed], "producer")

        self.instars = self.add_species("Mayfly", [f"instar {n}" for n in range(INSTARS)])
        for earlier, stage in zip(self.instars, self.instars[1:]):
            call(self.teacher, "PUT", f"/stages/{stage}/grows_from", {"stage": earlier}, 204)

    def approve(self, meals):
        self.insert_links(meals, "spring", "approved", [self.teacher_id])

    def expect_each_stage_lost(self, causes):
        body = {"season": "spring", "species": self.species[0], "prediction": self.instars}
        ran = post(self.teacher, "/experiments", {**body, "span": "generations"})
        waves = ran["outcome"]["waves"]
        assert [wave["wave"] for wave in waves] == list(range(1, INSTARS + 1))
        lost = [[stage["id"] for stage in wave["lost"]] for wave in waves]
        assert lost == [[stage] for stage in self.instars]
        assert [wave["cause"] for wave in waves] == causes


def lose_grazers():
    pond = Pond()
    first, *rest = pond.instars
    pond.approve([(first, pond.algae)] + [(stage, pond.weed) for stage in rest])
    pond.expect_each_stage_lost(["hunger"] + ["no_young"] * (INSTARS - 1))


def lose_longest_chain():
    """Each stage eats the next, and some before it. So each loss leaves a huge web to look over."""
    pond = Pond()
    stages = pond.instars
    links = [(stages[0], pond.algae)] + list(zip(stages[1:], stages[2:] + [pond.weed]))
    links += [(stages[at], stages[food]) for at in reversed(range(INSTARS)) for food in range(at)]
    pond.approve(links[:LINKS])
    pond.expect_each_stage_lost(["hunger"] + ["no_young"] * (INSTARS - 1))


def lose_by_turns():
    """Every other stage doesn't feed, so hunger follows each wave of no young."""
    pond = Pond()
    feeders = pond.instars[1::2]
    pond.mark(pond.instars[2::2], "non_feeding")
    links = [(pond.instars[0], pond.algae)] + list(zip(feeders, feeders[1:] + [pond.weed]))
    links += [(eater, food) for eater in reversed(feeders) for food in pond.instars if food < eater]
    pond.approve(links[:LINKS])
    pond.expect_each_stage_lost(["hunger", "no_young"] * (INSTARS // 2))


def live_on_the_first():
    """Only the first stage feeds, so each of the others has to go all the way back to it."""
    pond = Pond()
    first, *rest = pond.instars
    pond.mark(rest, "non_feeding")
    pond.approve([(first, pond.algae)] + [(first, stage) for stage in rest])
    web = call(pond.teacher, "GET", "/seasons/spring/web")["stages"]
    assert [stage["id"] for stage in web] == [pond.algae] + pond.instars
    assert [stage["lives_on"] for stage in web[2:]] == [first] * len(rest)
    chains = call(pond.teacher, "GET", "/seasons/spring/chains")["items"]
    assert [chain[2]["id"] for chain in chains if chain[2]["grown"]] == rest[:100]
    assert call(pond.teacher, "DELETE", f"/stages/{first}", status=409)["code"] == "observed"
    call(pond.teacher, "DELETE", f"/stages/{rest[0]}/grows_from", status=204)


def try_each():
    for scene in [lose_grazers, lose_longest_chain, lose_by_turns, live_on_the_first]:
        with each_call_within(MOST_SECONDS):
            scene()


run(try_each)
