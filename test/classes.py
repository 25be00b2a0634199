"""Sets up a class, for the scripts in this folder."""
from served import ADMIN, call, post, psql

# These are the quotas that README.md gives.
PUPILS, STAGES, LINKS = 200, 500, 10_000
OBSERVATIONS_EACH, EXPERIMENTS_EACH = 2_000, 500


class Class:
    """A new class with one teacher. `teacher` and `pupils` are tokens, and the rest are ids."""

    def __init__(self):
        self.id = post(ADMIN, "/classes", {"name": "Year 5"})["id"]
        teacher = post(ADMIN, f"/classes/{self.id}/teachers", {"name": "Ms Reed"})
        self.teacher, self.teacher_id = teacher["token"], teacher["id"]
        self.pupils, self.pupil_ids, self.species, self.stages = [], [], [], []

    def add_pupils(self, names):
        for name in names:
            pupil = post(self.teacher, "/pupils", {"name": name})
            self.pupils.append(pupil["token"])
            self.pupil_ids.append(pupil["id"])

    def add_species(self, name, stages=(), by=None):
        """Returns the ids of its stages."""
        added = post(by or self.teacher, "/species", {"name": name, "stages": list(stages)})
        stage_ids = [stage["id"] for stage in added["stages"]]
        self.species.append(added["id"])
        self.stages += stage_ids
        return stage_ids

    def mark(self, stages, kind):
        for stage in stages:
            call(self.teacher, "PUT", f"/stages/{stage}/kind", {"kind": kind}, 204)

    def insert_links(self, meals, season, status, observers):
        """Each meal is an eater and its food, and the observers take turns to have seen one.

        largest.py sends as many by requests, which is slower.
        """
        psql(f"""
            with added as (
              insert into link (class_id, season, eater_id, food_id, status)
              select {self.id}, '{season}', *, '{status}' from (values {str(meals)[1:-1]}) meals
              returning *)
            insert into observation (class_id, observer_id, season, stage_id, food_id, note)
            select class_id, (array{observers})[1 + id % {len(observers)}],
              season, eater_id, food_id, ''
            from added""")

    def use_up_observations(self, season, stage, food="null", order=""):
        """Inserts all that the pupils may make. As requests, they would take minutes.

        The arguments are SQL, in which `id` is the pupil's and `n` counts their observations.
        """
        psql(f"""
            insert into observation (class_id, observer_id, season, stage_id, food_id, note)
            select class_id, id, {season}, {stage}, {food}, ''
            from (
              select * from person, generate_series(1, {OBSERVATIONS_EACH}) n
              where class_id = {self.id} and role = 'pupil' {order}) turns""")


class FullClass(Class):
    """A class with the most pupils, and the most species, which each have one stage."""

    def __init__(self):
        super().__init__()
        self.add_pupils(f"Pupil {n}" for n in range(PUPILS))
        for n in range(STAGES):
            self.add_species(f"Species {n}")
