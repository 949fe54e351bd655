import server/access_test { Customer }
import server/scenarios { TestClient, anonymous, checkpoint }
import server/two_worlds
import ../share/alphabet { Letter }
import ../share/course { Course, Exception, Kind, LetterChange, Meaning, Word }
import ../share/phrases { Part }
import ./helpers/accounts { invited, joined, mailed_code, signed_in }
import ./helpers/editor { add_trigger, change_trigger, change_word, two_phrases }
import ./helpers/volunteer { asked, practise, reply, squares_in }
import ./main { play }
import ./people
import ./practice
import ./progress
import ./reset
import ./squares
import ./starter_set
import ./triggers
import ./vocabulary

// This fails if a user can see or change what's another's, or use what's only for editors. It finds
// each export by itself, so only what's meant to be shared is listed.
test "each route keeps users apart" with scenarios {
  set_time_limit(5m)
  access_test.run(play_with_course, set_up_users, [
    :shared("/_calls/account/join"),
    :shared("/_calls/reset/*"),
    :shared("/_calls/triggers/list /_calls/triggers/one"),
    :shared("/_calls/vocabulary/list /_calls/vocabulary/one"),
  ])
}

// The next three tests play a scene twice, changing only a secret, and fail if any route then sends
// an outsider something different.
test "only an editor can tell what a member's email address is" with scenarios {
  set_time_limit(5m)
  two_worlds.run(play, worlds => {
    (admin, (bo, _)) = (signed_in("admin"), invited("bo"))
    _ = worlds.secretly_either(
      owner: admin,
      outsiders: [bo, anonymous()],
      () => admin.post_call(Server.people.invite("Ann", "ann@example.com", :volunteer)),
      () => admin.post_call(Server.people.invite("Ann", "amy@example.com", :volunteer)),
    )
  })
}

test "a volunteer can't tell whether another's answer was right" with scenarios {
  set_time_limit(5m)
  two_worlds.run(play, worlds => {
    (_, nia, mair) = (two_phrases(), joined("nia"), joined("mair"))
    reply(mair, "")
    nia.send(Server.practice.start(:letter(:c)))
    turn = asked(nia).turn
    _ = worlds.secretly_either(
      owner: nia,
      outsiders: [mair, anonymous()],
      () => nia.post_call(Server.practice.answer(turn, "gi")),
      () => nia.post_call(Server.practice.answer(turn, "ci")),
    )

    set_a_password([mair, anonymous()])
  })
}

// Her follow-up decides whether it's the letter or the trigger that's weak.
test "a volunteer can't tell what another's weak spot is" with scenarios {
  set_time_limit(5m)
  two_worlds.run(play, worlds => {
    (_, nia, mair) = (two_phrases(), joined("nia"), joined("mair"))
    practise(mair, :c, ["ci", "ben"])
    practise(nia, :c, ["ci"])
    turn = asked(nia).turn
    _ = worlds.secretly_either(
      owner: nia,
      outsiders: [mair, anonymous()],
      () => nia.post_call(Server.practice.answer(turn, "ben")),
      () => nia.post_call(Server.practice.answer(turn, "pen")),
    )

    set_a_password([mair, anonymous()])
  })
}

// two_worlds can't make up a mailed code, so each outsider uses one that was sent to a third
// person.
fn set_a_password(outsiders: [TestClient]) {
  for i, outsider in outsiders {
    _ = joined("spare{i}")
    since = checkpoint()
    outsider.send(Server.reset.send_link("spare{i}@example.com"))
    outsider.send(Server.reset.set_password(mailed_code("spare{i}", since), "another-password"))
  }
}

// What an editor may use comes after `except`, so a route that's added later has to refuse her too.
const only_for_admins = """
  /_calls/people/* except /_calls/people/list /_calls/people/invite /_calls/people/withdraw
  /_calls/people/set_disabled
  """

fn play_with_course(scene: fn()) {
  play(() => {
    expect signed_in("admin").post_call(Server.starter_set.load()).status() == 200
    scene()
  })
}

// This is called for each of two users, on one server. It gives the test a working request for each
// export that it can't make work by itself.
fn set_up_users(name: Str) -> Customer {
  ((user, user_id), signed_out, admin) = (invited(name), joined("old-{name}"), signed_in("admin"))
  expect signed_out.post("/_calls/sign_out", "").status() == 204
  ((clerk, _), (leaver, leaver_id)) =
    (invited("clerk-{name}", :editor), invited("left-{name}", :editor))
  fill_in_every_field(admin, name.first_chars(1))
  give_own_weak_spot(user, admin, name)
  practise(user, :y, [""])  // No verb begins with y, so she isn't asked the other user's trigger.
  square = squares_in(user.send(Server.progress.mine(:all_time)).report.grid)[0]
  _ = user.send(Server.squares.answers(user_id, square, :all_time))

  Customer {
    people: [user],
    staff: [copy admin, copy clerk],  // They may see every user's data.
    staff_only: [
      "/_calls/people/*",
      "/_calls/starter_set/*",
      "/_calls/team/*",
      "/_calls/triggers/* except /_calls/triggers/list /_calls/triggers/one",
      "/_calls/vocabulary/* except /_calls/vocabulary/list /_calls/vocabulary/one",
    ],
    refused: [(signed_out, "/_calls/account/my_name"), (clerk, only_for_admins)],
    leavers: [(leaver, admin.new_call(Server.people.set_disabled(leaver_id, true)))],
  }
}

// The test copies these requests, and so tries every field of a trigger and a word. They have
// only her initial, since everyone is meant to see them.
fn fill_in_every_field(admin: TestClient, initial: Str) {
  for kind in Kind.all {
    meaning: Meaning = "{kind.label} {initial}"
    trigger_id = add_trigger(admin, "gan", meaning, :soft, [kind])
    exceptions: List<Exception> = [Exception { trigger_id, form: "golff" }]
    word = Word { text: "golff", meaning, kind, never_mutates: kind is :masculine, exceptions }
    _ = admin.send(Server.vocabulary.add(word))
  }

  id = add_trigger(admin, "tan", "until {initial}", :soft, [:masculine, :feminine])
  golff = admin.send(Server.vocabulary.list())
      .first_where(it => it.word.meaning == "verb {initial}")
    else panic("it wasn't added")
  change_word(admin, golff.id, word => {
    word.exceptions.push(Exception { trigger_id: id, form: "golff" })
  })

  for kind in Kind.all {
    change_trigger(admin, id, trigger => { trigger.kinds = [kind] })
  }

  for from in [Letter.ch, :dd, :e, :f, :ff, :ng, :h] {
    change_trigger(admin, id, trigger => { trigger.changes = [LetterChange { from, to: "" }] })
  }
}

// The test knows a leak by her name, so she's made weak at a trigger that has it. Since that
// mutates nothing, her follow-up always has a new trigger, and both users send the same requests.
fn give_own_weak_spot(user: TestClient, admin: TestClient, name: Str) {
  id = add_trigger(admin, "am", "for {name}", :no_mutation, [:verb])
  known = Course {
    triggers: Map.of(
      user.send(Server.triggers.list()).filter(it => it.id != id),
      it => (copy it.id, copy it.trigger),
    ),
    words: Map.of(user.send(Server.vocabulary.list()), it => (copy it.id, copy it.word)),
  }

  user.send(Server.practice.start(:trigger(Part { id, text: "am", meaning: "for {name}" })))
  while user.send(Server.practice.stage()) is :asking(question) {
    reply(user, phrases.find(known, question.trigger.id, question.word.id)?.answer else "")
  }

  // It's only listed while the trigger keeps that English, so her name stays in the course.
  expect user.send(Server.practice.standing()).weak_spots.alone
    .any(it => it.topic.label() == "am (for {name})")
}
