// Looks further ahead than hunger: a stage also dies out once it has no young to grow into it.
import json { Json }
import sql { Row }
import ./food_web { Web }
import ./losses

pub type Span = now | generations
pub Span is Json
pub Span is Row

pub type Cause = hunger | no_young

pub data Wave { cause: Cause, lost: List<Int> }

// Returns what's lost within `span`, wave by wave. `earlier` has each stage's earlier stage.
pub fn waves(web: Web, earlier: [Int?], removed: [Int], span: Span) -> List<Wave> {
  require earlier.size == web.stages.size

  var found = List<Wave>(), gone = copy removed
  loop {
    for lost in losses.waves(web, gone) {
      gone.extend(lost)
      found.push(Wave { cause: :hunger, lost })
    }

    if span is :now { return found }
    lost = without_young(web, earlier, gone)
    if lost.is_empty() { return found }

    gone.extend(lost)
    found.push(Wave { cause: :no_young, lost })
  }
}

// Returns the survivors whose earlier stage has gone.
fn without_young(web: Web, earlier: [Int?], gone: [Int]) -> List<Int> {
  require earlier.size == web.stages.size

  is_gone = web.flags_of(gone)
  var stages = List<Int>()
  for stage, was_fed in web.all_fed([]) {
    young = earlier[stage] else continue
    if was_fed and not is_gone[stage] and is_gone[young] { stages.push(stage) }
  }

  stages
}
