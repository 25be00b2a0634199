"""Sets up a class with the most pupils and stages, and times its lesson."""
import time
from concurrent.futures import ThreadPoolExecutor

from served import ADMIN, call, post

STAGES, PUPILS, OBSERVATIONS_EACH = 500, 200, 2_000
PUPILS_AT_ONCE = 30


def within(seconds, *request):
    began = time.monotonic()
    reply = call(*request)
    took = time.monotonic() - began
    assert took < seconds, (request[1:3], round(took, 1))
    return reply


class FullClass:
    """Its first stage is a producer, which the second eats in spring."""

    def __init__(self):
        self.id = post(ADMIN, "/classes", {"name": "Year 5"})["id"]
        teacher = post(ADMIN, f"/classes/{self.id}/teachers", {"name": "Ms Reed"})["token"]
        pupils = [post(teacher, "/pupils", {"name": f"Pupil {n}"})["token"] for n in range(PUPILS)]
        species = [post(teacher, "/species", {"name": f"Species {n}"}) for n in range(STAGES)]
        stages = [one["stages"][0]["id"] for one in species]
        self.teacher, self.pupils, self.species, self.stages = teacher, pupils, species, stages

        food, eater = stages[:2]
        call(teacher, "PUT", f"/stages/{food}/kind", {"kind": "producer"}, 204)
        post(teacher, "/observations", {"season": "spring", "stage": eater, "eating": food})
        call(teacher, "POST", "/seasons/spring/approvals", {})

    def hold_lesson(self, web_size):
        # Postgres may plan a statement anew once a connection has run it five times.
        for _ in range(10):
            web = within(3, self.teacher, "GET", "/seasons/spring/web")["stages"]
            assert [stage["is_fed"] for stage in web] == [True] * 2 + [False] * (web_size - 2)
            assert len(within(3, self.teacher, "GET", "/seasons/spring/chains")["items"]) == 1

        food, eater = self.stages[:2]
        experiment = {"season": "spring", "species": self.species[0]["id"], "prediction": [eater]}
        sighting = {"season": "spring", "stage": food}
        with ThreadPoolExecutor(PUPILS_AT_ONCE) as pool:
            outcomes = pool.map(
                lambda pupil: within(10, pupil, "POST", "/experiments", experiment, 201)["outcome"],
                self.pupils[:PUPILS_AT_ONCE],
            )
            within(3, self.teacher, "POST", "/observations", sighting, 201)
            for outcome in outcomes:
                assert len(outcome["waves"]) == 1 and len(outcome["already_unfed"]) == web_size - 2
                assert [stage["id"] for stage in outcome["prediction"]["right"]] == [eater]
