// The saved form of a plan. It knows buildings by name, so it outlasts corrections to the map.
import json { Json }
import ./hamlet { Hamlet }
import ./plan { DayNumber, Plan }
import ./terms { Terms }
import ./work { Count }

data SavedPlan {
  hamlet: Text,
  terms: Terms,
  today: DayNumber = 1,
  workers: List<SavedWorker>,
  done: Map<Text, Count> = Map(),  // for each building that's begun
}

data SavedWorker { name: Text, buildings: List<Text> }

SavedPlan is Json { is_saved = true }

pub data BadPlan { reason: Text }

pub fn encode(hamlet: Hamlet, plan: Plan) -> Text {
  var workers = List<SavedWorker>()
  for worker, name in plan.workers {
    buildings = plan.area(worker).map(building => copy hamlet.buildings[building].name)
    workers.push(SavedWorker { name, buildings: buildings + plan.absent[worker] })
  }

  var done = Map.of_pairs(plan.work.absent)
  for building, count in plan.work.counts {
    if count > 0 { done[hamlet.buildings[building].name] = count }
  }

  saved = SavedPlan { hamlet: hamlet.name, terms: plan.terms, today: plan.today, workers, done }
  json.pretty(json.encode(saved))
}

pub fn decode(hamlet: Hamlet, contents: [u8]) -> Plan {
  claim if succeeds { result.owners.size == hamlet.buildings.size }

  saved = json.decode_saved<SavedPlan>(contents) catch e { fail BadPlan { reason: "{e}" } }
  if saved.hamlet != hamlet.name {
    fail BadPlan { reason: "it's for {saved.hamlet}, and the map is of {hamlet.name}" }
  }

  var numbers = Map<Text, Size>(), listed = Set<Text>()
  for number, building in hamlet.buildings { numbers[building.name] = number }

  var plan = Plan.new(hamlet.buildings.size)
  plan.terms = saved.terms
  plan.today = saved.today
  for worker, entry in saved.workers {
    plan.add_worker(entry.name) catch _ {
      fail BadPlan { reason: "worker {worker + 1} has no name, or another's" }
    }

    for name in entry.buildings {
      if listed.has(name) { fail BadPlan { reason: "{name} is listed twice" } }
      listed.add(name)
      match numbers.get(name) {
        some(building) => plan.paint([building], worker)
        none => plan.remember(name, worker)
      }
    }
  }

  for name, count in saved.done {
    match numbers.get(name) {
      some(building) => plan.record(building, count)
      none => plan.remember_count(name, count)
    }
  }

  plan
}
