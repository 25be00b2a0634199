// Runs one experiment on a season's web, and puts names on the answer.
import error
import json { Json }
import ./food_web { Web }
import ./generations { Cause, Span }
import ./losses { is_lost }
import ./ponds { Label, Pond }
import ./predictions

// A wave that was saved before there were causes reads as `hunger`.
pub data Wave { wave: Int, cause: Cause = :hunger, lost: List<Label> }
pub data Comparison { right: List<Label>, wrong: List<Label>, missed: List<Label> }

// This is saved with its names, so it still reads the same after the web has changed.
pub data Outcome {
  removed: List<Label>,
  waves: List<Wave>,
  already_unfed: List<Label>,
  prediction: Comparison,
}

pub Outcome is Json { is_saved = true }

pub spec fn Outcome.is_in_a_wave(self, label: Label) -> Bool {
  any wave in @waves { wave.lost.has(label) }
}

// Whether the stage with this id is in the pond, and isn't of the species that's removed.
pub spec fn may_guess(pond: Pond, species: Int, id: Int) -> Bool {
  any resident in pond.residents { resident.label.id == id and resident.species_id != species }
}

pub spec fn is_just_one(a: Bool, b: Bool, c: Bool, d: Bool) -> Bool {
  if a or b { a != b and not c and not d } else { c != d }
}

pub fn run(pond: Pond, species: Int, predicted_ids: [Int], span: Span) -> Outcome {
  claim succeeds
    == (pond.residents.any(resident => resident.species_id == species)
      and every id in predicted_ids { may_guess(pond, species, id) })

  claim if succeeds {
    every at, resident in pond.residents {
      result.removed.has(resident.label) == (resident.species_id == species)
        and result.already_unfed.has(resident.label)
          == (resident.species_id != species and not pond.web.is_fed(at, []))
    }
  }

  claim if succeeds and span is :now {
    every at, resident in pond.residents {
      result.is_in_a_wave(resident.label) == is_lost(pond.web, pond.stages_of(species), at)
    }
  }

  // Each stage is just one of removed, lost, already unfed or still fed by a chain of survivors.
  claim if succeeds {
    waves = generations.waves(pond.web, pond.earlier_stages(), pond.stages_of(species), span)
    every at, resident in pond.residents {
      is_just_one(
        result.removed.has(resident.label),
        result.is_in_a_wave(resident.label),
        result.already_unfed.has(resident.label),
        pond.web.is_fed(at, generations.gone_after(pond.stages_of(species), waves)),
      )
    }
  }

  // The waves are shown in their order, and are numbered from 1.
  claim if succeeds {
    waves = generations.waves(pond.web, pond.earlier_stages(), pond.stages_of(species), span)
    result.waves.size == waves.size and every at, shown in result.waves {
      shown.wave == at + 1
        and shown.cause == waves[at].cause
        and shown.lost == pond.labels(waves[at].lost)
    }
  }

  claim if succeeds {
    every resident in pond.residents {
      (is_guessed, has_fallen) =
        (predicted_ids.has(resident.label.id), result.is_in_a_wave(resident.label))
      result.prediction.right.has(resident.label) == (is_guessed and has_fallen)
        and result.prediction.wrong.has(resident.label) == (is_guessed and not has_fallen)
        and result.prediction.missed.has(resident.label) == (has_fallen and not is_guessed)
    }
  }

  // No list has a stranger, or a stage twice.
  claim if succeeds {
    pond.names_once(result.removed)
      and pond.names_once(result.already_unfed)
      and (every wave in result.waves { pond.names_once(wave.lost) })
      and pond.names_once(result.prediction.right)
      and pond.names_once(result.prediction.wrong)
      and pond.names_once(result.prediction.missed)
  }

  removed = pond.stages_of(species)
  _ = error.check_field("species", removed.first(), "hasn't been seen in that season")
  guesses = read_prediction(pond, removed, predicted_ids)

  earlier = pond.earlier_stages()
  waves = generations.waves(pond.web, earlier, removed, span)
  lost = waves.map(wave => copy wave.lost)
  compared = predictions.compare(guesses, lost)
  unfed = already_unfed(pond.web, removed)
  proof generations.are_lost_once(pond.web, earlier, removed, waves, lost)
  prove every wave in waves { wave.lost.all_distinct(stage => stage) }
  prove every stage: Int {
    losses.is_listed(lost, stage) == any wave in waves { wave.lost.has(stage) }
  }

  Outcome {
    removed: pond.labels(removed),
    waves: named_waves(pond, waves),
    already_unfed: pond.labels(unfed),
    prediction: Comparison {
      right: pond.labels(compared.right),
      wrong: pond.labels(compared.wrong),
      missed: pond.labels(compared.missed),
    },
  }
}

fn named_waves(pond: Pond, waves: [generations.Wave]) -> List<Wave> {
  claim result.size == waves.size and every at, shown in result {
    shown.wave == at + 1
      and shown.cause == waves[at].cause
      and shown.lost == pond.labels(waves[at].lost)
  }

  claim every at, resident in pond.residents {
    (any shown in result { shown.lost.has(resident.label) })
      == any wave in waves { wave.lost.has(at) }
  }

  List.filled_by(waves.size, at => Wave {
    wave: at + 1,
    cause: waves[at].cause,
    lost: pond.labels(waves[at].lost),
  })
}

fn already_unfed(web: Web, removed: [Int]) -> List<Int> {
  claim result.all_distinct(stage => stage)
  claim every stage: Int {
    result.has(stage)
      == (0 <= stage < web.stages.size and not removed.has(stage) and not web.is_fed(stage, []))
  }

  var unfed = List<Int>()
  for stage, is_fed in web.all_fed([]) {
    if not is_fed and not removed.has(stage) { unfed.push(stage) }
  }

  unfed
}

// Returns the positions of the stages that were named, each once.
fn read_prediction(pond: Pond, removed: [Int], ids: [Int]) -> List<Int> {
  claim succeeds == every id in ids { pond.position_of(id) is some(at) and not removed.has(at) }
  claim if succeeds { result.all_distinct(stage => stage) }
  claim if succeeds {
    every at: Int {
      result.has(at) == (0 <= at < pond.residents.size and ids.has(pond.residents[at].label.id))
    }
  }

  var guesses = List<Int>()
  for id in ids {
    at = error.check_field(
      "prediction",
      pond.position_of(id),
      "has a stage that isn't in that season's web",
    )
    if removed.has(at) {
      fail error.with_field(error.bad_request("has a stage of the removed species"), "prediction")
    }

    guesses.push_unique(at)
  }

  guesses
}
