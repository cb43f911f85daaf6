import system { FakeLog, FakeStdout }

test "the shopper is offered three ways to get two results" {
  var stdout = FakeStdout.new()
  code = with Console = edit stdout, Log = FakeLog.new() { main() }
  expect code == 0
  expect stdout.out.utf8_lossy().lines() == [
    "2 results, adding Ridge, Scree (cost 2)",
    "  price: at most 100, instead of at most 80",
    "2 results, adding Brook, Fern (cost 3)",
    "  color: any, instead of red",
    "2 results, adding Tempo, Stride (cost 4)",
    "  kind: running shoes, instead of trail shoes",
    "  stars: at least 4, instead of at least 4.5",
  ]
}
