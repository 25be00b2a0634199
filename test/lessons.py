"""Sets up a class with the most pupils and stages, and times its lesson."""
from concurrent.futures import ThreadPoolExecutor

from served import ADMIN, call, each_call_within, post

STAGES, PUPILS, OBSERVATIONS_EACH = 500, 200, 2_000
PUPILS_AT_ONCE = 30


class FullClass:
    """Its first stage is a producer, which the second eats in spring."""

    def __init__(self):
        self.id = post(ADMIN, "/classes", {"name": "Year 5"})["id"]
        teacher = post(ADMIN, f"/classes/{self.id}/teachers", {"name": "Ms Reed"})["token"]
        pupils = [post(teacher, "/pupils", {"name": f"Pupil {n}"})["token"] for n in range(PUPILS)]
        species = [post(teacher, "/species", {"name": f"Species {n}"}) for n in range(STAGES)]
        stages = [one["stages"][0]["id"] for one in species]
        self.teacher, self.pupils, self.species, self.stages = teacher, pupils, species, stages

        food, eater = stages[:2]
        call(teacher, "PUT", f"/stages/{food}/kind", {"kind": "producer"}, 204)
        post(teacher, "/observations", {"season": "spring", "stage": eater, "eating": food})
        call(teacher, "POST", "/seasons/spring/approvals", {})

    def hold_lesson(self, web_size):
        food, eater = self.stages[:2]
        experiment = {"season": "spring", "species": self.species[0]["id"], "prediction": [eater]}

        def try_experiment(pupil):
            with each_call_within(10):
                return post(pupil, "/experiments", experiment)["outcome"]

        with each_call_within(3), ThreadPoolExecutor(PUPILS_AT_ONCE) as pool:
            # Postgres may plan a statement anew once a connection has run it five times.
            for _ in range(10):
                web = call(self.teacher, "GET", "/seasons/spring/web")["stages"]
                assert [stage["is_fed"] for stage in web] == [True] * 2 + [False] * (web_size - 2)
                assert len(call(self.teacher, "GET", "/seasons/spring/chains")["items"]) == 1

            outcomes = pool.map(try_experiment, self.pupils[:PUPILS_AT_ONCE])
            post(self.teacher, "/observations", {"season": "spring", "stage": food})
            for outcome in outcomes:
                assert len(outcome["waves"]) == 1 and len(outcome["already_unfed"]) == web_size - 2
                assert [stage["id"] for stage in outcome["prediction"]["right"]] == [eater]
