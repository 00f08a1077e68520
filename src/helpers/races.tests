// Two calls that reach the server at once.
import tasks
import server/scenarios { Call, Reply }

// Returns their replies. The scene is played again for each order that the simulation tries.
pub fn race(first: Call, second: Call) -> List<Reply> {
  both = [first, second]
  simulate(only: [], () => tasks.map_index(2, i => both[i].send()))
}

// Expects exactly one of them to succeed, and returns whether that was the first.
pub fn first_wins(first: Call, second: Call) -> Bool {
  worked = race(first, second).map(reply => reply.status() == 200)
  expect worked[0] != worked[1]
  worked[0]
}
