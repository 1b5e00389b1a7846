test "a released item is reused before the pool grows" {
  var pool = Pool<Text>.new()
  expect pool.acquire(() => "first") == 1 and pool.acquire(() => "second") == 2
  pool.release(1)
  expect pool.acquire(() => "third") == 1 and pool.at(1) == "first"
  expect pool.acquire(() => "third") == 3
}
