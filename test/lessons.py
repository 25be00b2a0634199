"""Times a lesson in a full class, for the scripts that give it the most observations."""
from concurrent.futures import ThreadPoolExecutor

from classes import FullClass
from served import call, each_call_within, post

PUPILS_AT_ONCE = 30


class LessonClass(FullClass):
    """Its first stage is a producer, which the second eats in spring."""

    def __init__(self):
        super().__init__()
        food, eater = self.stages[:2]
        self.mark([food], "producer")
        post(self.teacher, "/observations", {"season": "spring", "stage": eater, "eating": food})
        call(self.teacher, "POST", "/seasons/spring/approvals", {})

    def hold_lesson(self, web_size):
        food, eater = self.stages[:2]
        experiment = {"season": "spring", "species": self.species[0], "prediction": [eater]}

        def try_experiment(pupil):
            with each_call_within(10):
                return post(pupil, "/experiments", experiment)["outcome"]

        with each_call_within(3), ThreadPoolExecutor(PUPILS_AT_ONCE) as pool:
            # Postgres may plan a statement anew once a connection has run it five times.
            for _ in range(10):
                web = call(self.teacher, "GET", "/seasons/spring/web")["stages"]
                assert [stage["is_fed"] for stage in web] == [True] * 2 + [False] * (web_size - 2)
                assert len(call(self.teacher, "GET", "/seasons/spring/chains")["items"]) == 1

            outcomes = pool.map(try_experiment, self.pupils[:PUPILS_AT_ONCE])
            post(self.teacher, "/observations", {"season": "spring", "stage": food})
            for outcome in outcomes:
                assert len(outcome["waves"]) == 1 and len(outcome["already_unfed"]) == web_size - 2
                assert [stage["id"] for stage in outcome["prediction"]["right"]] == [eater]
