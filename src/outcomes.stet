// Runs one experiment on a season's web, and puts names on the answer.
import error
import json { Json }
import ./losses
import ./ponds { Label, Pond }
import ./predictions

pub data Wave { wave: Int, lost: List<Label> }
pub data Comparison { right: List<Label>, wrong: List<Label>, missed: List<Label> }

// This is saved with its names, so it still reads the same after the web has changed.
pub data Outcome {
  removed: List<Label>,
  waves: List<Wave>,
  already_unfed: List<Label>,
  prediction: Comparison,
}

pub Outcome is Json { is_saved = true }

pub fn run(pond: Pond, species: Int, predicted_ids: [Int]) -> Outcome {
  positions = List.filled_by(pond.residents.size, at => at)
  removed = positions.filter(at => pond.residents[at].species_id == species)
  _ = error.check_field("species", removed.first(), "hasn't been seen in that season")
  guesses = read_prediction(pond, removed, predicted_ids)

  waves = losses.waves(pond.web, removed)
  compared = predictions.compare(guesses, waves)
  before = pond.web.trace([])
  Outcome {
    removed: pond.labels(removed),
    waves: List.filled_by(waves.size, at => Wave { wave: at + 1, lost: pond.labels(waves[at]) }),
    already_unfed: pond.labels(positions.filter(at => before[at] is none and not removed.has(at))),
    prediction: Comparison {
      right: pond.labels(compared.right),
      wrong: pond.labels(compared.wrong),
      missed: pond.labels(compared.missed),
    },
  }
}

// Returns the positions of the stages that were named, each once.
fn read_prediction(pond: Pond, removed: [Int], ids: [Int]) -> List<Int> {
  var guesses = List<Int>()
  for id in ids {
    at = error.check_field(
      "prediction",
      pond.position_of(id),
      "has a stage that isn't in that season's web",
    )
    if removed.has(at) {
      fail error.with_field(error.bad_request("has a stage of the removed species"), "prediction")
    }

    guesses.push_unique(at)
  }

  guesses
}
