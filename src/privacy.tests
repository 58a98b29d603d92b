// Each test plays one scene in two worlds that differ only in a secret. Those who mustn't learn it
// then try every route, and have to be sent the same bytes in both.
import keys
import server/scenarios
import server/two_worlds
import ./scene { Seat, with_server }

with scenarios
with keys.Keys, KeyChecks = scene.test_keys()

test "a new mentor can't tell what else was in the last notebook" {
  set_time_limit(5m)
  two_worlds.run(with_server, worlds => {
    scene.Trio { coordinator: cleo, mentor: mo, young: yara } = scene.new_trio()
    nia = scene.add_person("nia", "mentor")
    goal = yara.goal("swim")
    _ = worlds.secretly(owner: yara.person.client, outsiders: [nia.client], () => {
      _ = (yara.goal("private"), mo.reply(goal, "a reply"), cleo.hold(goal))
      mo.remove(goal)
      mo.try_write("note", "a note")
    })

    cleo.end_match()
    next = scene.matched(cleo.person, nia, yara.person)
    _ = next.mentor.reply(next.young.carry(yara, goal), "by June?")
    expect next.mentor.sees() == ["swim", "by June?"]
  })
}
