#!/usr/bin/env python3
"""Fills a class to its limits through the built server, and calls each route that reads it all."""
from classes import EXPERIMENTS_EACH, LINKS, OBSERVATIONS_EACH, PUPILS, STAGES, Class
from served import all_items, call, expect_quota, post, run


def longest_name(number):
    return f"{number:03}" + "\N{FROG FACE}" * 57


def rename(teacher, path):
    assert call(teacher, "PUT", path, {"name": longest_name(0)}, 409)["code"] == "name_taken"
    call(teacher, "PUT", path, {"name": longest_name(STAGES)}, 204)


def fill_one_species():
    """A stage's name is compared with those of all the others in its species."""
    full = Class()
    full.add_species(longest_name(0))
    teacher, path = full.teacher, f"/species/{full.species[0]}/stages"
    stages = [post(teacher, path, {"name": longest_name(n)})["id"] for n in range(1, STAGES)]
    rename(teacher, f"/stages/{stages[-1]}/name")


def fill_and_read():
    full = Class()
    full.add_pupils(longest_name(n) for n in range(PUPILS))
    teacher, pupils = full.teacher, full.pupils
    expect_quota(teacher, "/pupils", {"name": "One more"})
    assert len(call(teacher, "GET", "/people")["people"]) == PUPILS + 1

    for n in range(STAGES):
        full.add_species(longest_name(n), by=pupils[0])
    species, stages = full.species, full.stages
    expect_quota(pupils[0], "/species", {"name": "One more"})
    assert len(call(teacher, "GET", "/species")["species"]) == STAGES
    rename(teacher, f"/species/{species[-1]}/name")
    full.mark(stages[:1], "producer")

    # Each stage eats the one below it, which makes the longest chains. The upper half also all eat
    # one another, which makes one huge loop, and more chains than could ever be listed.
    half = STAGES // 2
    links = [(at, at - 1) for at in range(1, STAGES)]
    links += [(a, b) for a in range(half, STAGES) for b in range(a + 1, STAGES) if b - a <= 45]
    for at, (eater, food) in enumerate(links[: LINKS + 1]):
        seen = {"season": "spring", "stage": stages[eater], "eating": stages[food]}
        if at < LINKS:
            post(pupils[at // OBSERVATIONS_EACH], "/observations", seen)
        else:
            expect_quota(teacher, "/observations", seen)

    sighting = {"season": "spring", "stage": stages[0], "note": "\N{FROG FACE}" * 1000}
    expect_quota(pupils[0], "/observations", sighting)
    post(teacher, "/observations", sighting)
    assert len(list(all_items(teacher, "/observations"))) == LINKS + 1
    for link in list(all_items(teacher, "/links")):
        call(teacher, "PUT", f"/links/{link['id']}/status", {"status": "approved"}, 204)

    web = call(pupils[0], "GET", "/seasons/spring/web")["stages"]
    assert sum(len(stage["foods"]) for stage in web) == LINKS
    assert web[-1]["shortest_chain"] == stages

    page = call(pupils[0], "GET", "/seasons/spring/chains")
    assert [stage["id"] for stage in page["items"][0]] == stages

    experiment = {"season": "spring", "species": species[0], "prediction": stages[1:]}
    for _ in range(30):
        outcome = post(pupils[0], "/experiments", experiment)["outcome"]
    waves = [[stage["id"] for stage in wave["lost"]] for wave in outcome["waves"]]
    assert waves == [[stage] for stage in stages[1:half]] + [stages[half:]]
    assert [summary["right"] for summary in all_items(teacher, "/experiments")] == [STAGES - 1] * 30

    post(pupils[-1], "/observations", {"season": "winter", "stage": stages[0]})
    experiment = {"season": "winter", "species": species[0], "prediction": []}
    for _ in range(EXPERIMENTS_EACH):
        post(pupils[-1], "/experiments", experiment)
    expect_quota(pupils[-1], "/experiments", experiment)


def fill_both():
    fill_and_read()
    fill_one_species()


run(fill_both)
