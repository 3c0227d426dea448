// What players mustn't learn before it goes live.
import server/scenarios { anonymous, wait }
import server/two_worlds
import ../main { with_server }
import ./designs { chest, chest_with_event, three_treasures, with_event }
import ./steps { designer, post_draft, producer, release }

with scenarios

test "players can't see drafts, later releases or later events" {
  with_server(() => {
    secret_event = chest_with_event()
      .replace("dragon-day", "secret-day")
      .replace(
        `"common": [`,
        `"secret-table": [{"weight": 1, "gives": {"reward": "secret-hat"}}], "common": [`,
      )
    current = release(secret_event, none)
    later = release(chest.replace("gold", "secret-gold"), Clock.now() + 1h)
    wait(1m)

    for path in ["/live", "/tables", "/odds", "/odds/chest"] {
      reply = anonymous().get(path)
      expect reply.status() == 200
        and not reply.contains("secret")
        and not reply.contains(later.text_at("id"))
      expect anonymous().get("{path}?at={Clock.now() + 2h}").text_at("error") == "in_the_future"
    }

    draft = "/drafts/{current.text_at("draft")}"
    for path in [
      "/drafts",
      draft,
      "{draft}/odds",
      "/releases",
      "/releases/{current.text_at("id")}",
    ] {
      expect anonymous().get(path).status() == 401
    }
  })
}

test "a player can't tell that a draft exists" {
  two_worlds.run(with_server, worlds => {
    _ = worlds.secretly(
      owner: designer(),
      outsiders: [anonymous()],
      () => post_draft(designer(), chest.replace("chest", "vault")),
    )

    // Neither a refusal nor the id of a later release may count the drafts.
    expect anonymous().get("/odds").status() == 404
    _ = release(chest, none)
    wait(1m)
    worlds.also_get(["/odds/chest", "/odds/vault"])
  })
}

test "a player can't tell what the next release holds" {
  two_worlds.run(with_server, worlds => {
    _ = release(chest, none)
    starts_at = Clock.now() + 1h
    _ = worlds.secretly_either(
      owner: producer(),
      outsiders: [anonymous()],
      () => release(three_treasures(), starts_at),
      () => release(chest_with_event(), starts_at),
    )

    wait(1m)
    worlds.also_get(["/odds/chest", "/odds/shrine", "/odds/shrine?at={starts_at}"])
  })
}

test "a player can't tell what the next event holds" {
  two_worlds.run(with_server, worlds => {
    other_event = with_event(chest, "sword-day", "rare", [(50, "sword"), (3, "dragon")])
      .replace("2027-03-03", "2027-03-04")
    _ = worlds.secretly_either(
      owner: producer(),
      outsiders: [anonymous()],
      () => release(chest_with_event(), none),
      () => release(other_event, none),
    )

    wait(1m)
    worlds.also_get(["/odds/chest", "/tables?at=2027-03-02T10:00:00Z"])
  })
}
