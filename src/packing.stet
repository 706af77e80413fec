// Builds a plan one application at a time. In a large programme no single move ends a contract or a
// converter sooner, since hundreds of others hold it too.
import random
import ./assessment { assess }
import ./programme { Programme }
import ./scope { Scope }
import ./tally { Tally }
import ./units { MoveId, Plan, Wave }

// Moves that are linked, directly or through each other. They need no converter if they share a
// wave.
type Cluster = List<MoveId>

// An application's turn to take places. If it `keeps_clusters`, each waits for a wave that has room
// for all of it, if there is one.
data Turn { application: Size, keeps_clusters: Bool }

// Tries this many changes to the order of the turns, and returns the best order's plan.
pub fn pack(start: Tally, scope: Scope, attempts: Int, edit rng: random.Rng) -> Plan {
  programme = start.programme.value
  clusters = clusters_by_application(start, scope)
  var turns = first_turns(programme, scope)
  var best = fill(programme, scope, clusters, turns)
  var best_score = assess(programme, best).score(programme)
  for _ in 0..attempts {
    var tried = copy turns
    var turn = tried.remove(rng.below(tried.size))
    turn.keeps_clusters = rng.below(2) == 0
    tried.insert(rng.below(tried.size + 1), turn)

    plan = fill(programme, scope, clusters, tried)
    score = assess(programme, plan).score(programme)
    if score <= best_score { (turns, best, best_score) = (tried, plan, score) }
  }

  best
}

fn clusters_by_application(start: Tally, scope: Scope) -> List<List<Cluster>> {
  var clusters = start.programme.applications.map(_ => List<Cluster>())
  var waiting = Set.of(scope.movable)
  for first in scope.movable {
    if not waiting.swap_remove(first) { continue }
    var cluster: Cluster = [first], done = 0
    while done < cluster.size {
      for partner in start.partners.value[cluster[done]] {
        if waiting.swap_remove(partner) { cluster.push(partner) }
      }

      done += 1
    }

    clusters[start.programme.moves[first].application].push(cluster)
  }

  clusters
}

// The contracts that save the most for each person who's trained go first.
fn first_turns(programme: Programme, scope: Scope) -> List<Turn> {
  var people = List.filled(programme.contracts.size, 0)
  for move in scope.movable {
    people[programme.application_of(move).contract] += programme.moves[move].people
  }

  turns = List.filled_by(programme.applications.size, application => Turn {
    application,
    keeps_clusters: false,
  })

  turns.sorted_by(turn => {
    id = programme.applications[turn.application].contract
    (F64(people[id]) / (F64(programme.contracts[id].cost_per_quarter) + 1.0), id)
  })
}

fn fill(programme: Programme, scope: Scope, clusters: [List<Cluster>], turns: [Turn]) -> Plan {
  var plan = copy scope.given, room = programme.places.map(places => Int(places))
  for move, wave in plan { room[wave] -= programme.moves[move].people }
  for move in scope.movable { room[plan[move]] += programme.moves[move].people }

  for turn in turns {
    for cluster in clusters[turn.application] {
      shared = if turn.keeps_clusters { first_fit(programme, scope, room, cluster) } else { none }
      for move in cluster {
        plan[move] = shared
          else first_fit(programme, scope, room, [move])
          else roomiest(programme, scope, room, move)
        room[plan[move]] -= programme.moves[move].people
      }
    }
  }

  plan
}

// The first wave that can take all of these moves, with no clash and no overfilling.
fn first_fit(programme: Programme, scope: Scope, room: [Int], moves: [MoveId]) -> Wave? {
  people = moves.sum(move => Int(programme.moves[move].people))
  for wave in scope.first_wave..room.size {
    if room[wave] >= people and not moves.any(move => programme.is_clash(move, wave)) {
      return wave
    }
  }

  none
}

// The wave in which a move that fits nowhere does the least harm.
fn roomiest(programme: Programme, scope: Scope, room: [Int], move: MoveId) -> Wave {
  var best = scope.first_wave
  for wave in scope.first_wave..room.size {
    if (programme.is_clash(move, wave), -room[wave])
        < (programme.is_clash(move, best), -room[best]) {
      best = wave
    }
  }

  best
}
