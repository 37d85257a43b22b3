// Generated games, in which every byte that's sent is compared with a plain model of a town.
import server/scenarios
import ../computer { Level }
import ../town_model { Model, Step }
import ./helpers {
  Guests, finish_game, gather, start_modeled_game, take_step, with_seed, with_server,
}

type Steps = List<Step> where it.size <= 60

type FewSteps = List<Step> where it.size <= 20

type VisitCount = Int where 8 <= it <= 11

test "a town is told just what a plain model says" (seed: u16, steps: Steps) with scenarios {
  set_time_limit(120s)
  with_seed(seed, () => {
    var model = Model(seed)
    _ = start_modeled_game(edit model)
    for step in steps { take_step(edit model, step) }
    finish_game(edit model)
  })
}

test "a town with computer players agrees with the model, from one game to the next" (
  seed: u16,
  guests: Guests,
  games: [(FewSteps, FewSteps); 2],
) with scenarios {
  set_time_limit(120s)
  with_seed(seed, () => {
    var model = Model(seed)
    gather(edit model, guests)
    for (before, during) in games {
      for step in before + [:join(:ann), :start(:ann)] + during { take_step(edit model, step) }
      finish_game(edit model)
    }
  })
}

test "a town whose computer players keep the first rounds agrees with the model" with scenarios {
  seed = each(1891, 515, 9)
  with_seed(seed, () => {
    var model = Model(seed)
    gather(edit model, List.filled(4, (Level.easy, false)) + [(Level.hard, false)])
    take_step(edit model, :start(:ann))
    finish_game(edit model)
  })
}

test "a town with many visitors agrees with the model" (games: [(VisitCount, FewSteps); 2])
    with scenarios {
  set_time_limit(120s)
  with_server(() => {
    var model = Model(7)
    for (visits, steps) in games {
      take_step(edit model, :quit(:dan))
      _ = start_modeled_game(edit model)
      for _ in 0..visits {
        for step in [Step.quit(:dan), :join(:dan)] { take_step(edit model, step) }
      }

      for step in steps + [:quit(:dan), :join(:dan)] { take_step(edit model, step) }
      finish_game(edit model)
    }
  })
}
