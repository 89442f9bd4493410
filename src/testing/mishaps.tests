// Calls that collide with one another, or with a crash.
import calls { CallError, ExportCall }
import tasks
import server/scenarios { TestClient, kill, start }

// Each person sends their call at the same moment. Just one may succeed, and this says which.
pub fn race<T: Owned>(people: [TestClient], actions: [ExportCall<T>]) -> Int {
  replies =
    simulate(only: [], () => tasks.map_index(people.size, i => people[i].post_call(actions[i])))
  expect replies.count(reply => reply.status() == 200) == 1

  // The others are told why. A 500 would mean that only the rules had stopped them.
  expect replies.all(reply => reply.status() < 500)
  replies.find_where(reply => reply.status() == 200) else never
}

// Sends the call while the server may crash, after which `look` has to find it absent or whole.
// It's then sent again, before and after a restart, and has to be whole.
pub fn crash_and_send_again<T: Equal>(
  person: TestClient,
  action: ExportCall<()>,
  absent: T,
  whole: T,
  look: fn(TestClient) -> T fails CallError,
) {
  same_call = person.with_header("idempotency-key", "k1")
  _ = simulate(() => same_call.post_call(action))
  found = look(person)
  expect found == absent or found == whole

  same_call.send(action)
  kill()
  start([])
  same_call.send(action)
  expect look(person) == whole
}
