fn script_of(words: Str) -> Script {
  Script.new(2, 100, words.words().map(word => Event.read(word) else panic("not an event")))
}

test "an event reads back from its text" (event: Event) { expect Event.read("{event}") == event }

test "other text isn't an event" {
  text = each("", "join", "join@", "join:1@5", "crash@5", "crash:-1@5", "crash:1@x", "melt:1@5")
  expect Event.read(text) is none
  expect Event.read("join@99999999999999999999") is none
}

test "a budget has the range of --budget" {
  limit: Count = each(0, 10_000_000)
  expect Event.read("budget:{limit}@5") == Event { at: 5, kind: :budget(limit) }
  text = each("budget:10000001@5", "budget:-1@5", "budget:@5", "budget@5", "budget:x@5", "budget:1")
  expect Event.read(text) is none
}

test "events are put in order of their ticks, and otherwise stay as given" {
  script = script_of("restart:2@9 join@3 crash:2@3 wipe:2@5")
  expect script.events.map(event => "{event}").join(" ") == "join@3 crash:2@3 wipe:2@5 restart:2@9"
}

test "an event that can't happen is refused" {
  expect script_of("join@100") fails BadEvent { reason: :too_late, .. }
  expect script_of("crash:2@5 join@6") fails BadEvent { reason: :no_such_worker, .. }
  expect script_of(
    each("restart:0@5", "heal:0@5", "crash:0@1 crash:0@2", "cut:0@1 cut:0@2")
  ) fails BadEvent { reason: :no_effect, .. }
}

test "drains and undrains take turns, whatever else happens to the worker" {
  _ = script_of("crash:0@1 drain:0@2 restart:0@3 cut:0@4 wipe:0@5 undrain:0@6 drain:0@6 heal:0@7")
  expect script_of(
    each(
      "undrain:0@5",
      "drain:0@1 undrain:0@2 undrain:0@3",
      "drain:0@1 wipe:0@2 restart:0@3 drain:0@4",
      "drain:0@1 restart:0@90",
      "drain:0@1 crash:0@2 undrain:0@3 crash:0@4",
    )
  ) fails BadEvent { reason: :no_effect, .. }
}
