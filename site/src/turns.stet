// Lets tabs take turns at the save.
//
// Each tab reads its own copy of the browser's storage, which hears of another's writes a little
// late, and has no lock. IndexedDB has neither fault, so it holds the lock and the time of the last
// turn. That time is also written to storage, after the save, so a tab that sees it there has seen
// the save too. Web Locks wouldn't tell it that, and plain http doesn't have them.
import browser

const name = "bathtub-harbor-turn"

// A turn that isn't heard of in this time never will be, as when storage has been cleared.
const longest_lag = 2s

// Runs `change` once no other tab is in its turn, and this one has heard what they saved in theirs.
// If the browser won't keep turns, it runs at once.
pub fn take_turn(change: fn()) {
  turn = await wait_for_turn() catch _ { none }
  change()
  store = turn else return
  now = Clock.now().ms()
  if Storage.set(:local, name, "{now}") { _ = store.put(now, name) }
  store.transaction.db.close()
}

// The turn ends with the store's transaction, which is when its holder next waits or returns.
fn wait_for_turn() -> IDBObjectStore? {
  opening = window.indexed_db.open(name)
  opening.on_upgradeneeded(_ => _ = opening.result?.as<IDBDatabase>()?.create_object_store(name))
  database = try (await opening.finished())?.as<IDBDatabase>()
  loop {
    store = database.transaction(name, mode: :readwrite).object_store(name)
    last = (await store.get(name).finished())?.as_number()?.to_int() else return store
    if Storage.get(:local, name) == "{last}" { return store }
    if (Clock.now().ms() - last).abs() > longest_lag.ms() { return store }
    await sleep(20ms)
  }
}
