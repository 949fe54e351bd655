import server/access_test { Customer }
import server/scenarios { anonymous }
import server/two_worlds
import ./account { joined, signed_in }
import ./main { play }
import ./people { invited }
import ./practice { asked, reply, two_phrases }
import ./starter_set

// This fails if a user can see or change what's another's, or use what's only for editors. It finds
// each export by itself, so only what's meant to be shared is listed.
test "each route keeps users apart" with scenarios {
  set_time_limit(5m)
  access_test.run(play_with_course, set_up_users, [
    :shared("/_calls/account/join"),
    :shared("/_calls/reset/*"),
    :shared("/_calls/triggers/list /_calls/triggers/one"),
    :shared("/_calls/vocabulary/list /_calls/vocabulary/one"),
  ])
}

// The next two tests play a scene twice, changing only a secret, and fail if any route then sends
// an outsider something different.
test "only an editor can tell what a member's email address is" with scenarios {
  set_time_limit(5m)
  two_worlds.run(play, worlds => {
    (admin, (bo, _)) = (signed_in("admin"), invited("bo"))
    _ = worlds.secretly_either(
      owner: admin,
      outsiders: [bo, anonymous()],
      () => admin.post_call(Server.people.invite("Ann", "ann@example.com", :volunteer)),
      () => admin.post_call(Server.people.invite("Ann", "amy@example.com", :volunteer)),
    )
  })
}

test "a volunteer can't tell whether another's answer was right" with scenarios {
  set_time_limit(5m)
  two_worlds.run(play, worlds => {
    (_, nia, mair) = (two_phrases(), joined("nia"), joined("mair"))
    reply(mair, "")
    nia.send(Server.practice.start(:letter(:c)))
    turn = asked(nia).turn
    _ = worlds.secretly_either(
      owner: nia,
      outsiders: [mair, anonymous()],
      () => nia.post_call(Server.practice.answer(turn, "gi")),
      () => nia.post_call(Server.practice.answer(turn, "ci")),
    )
  })
}

// List what a lower role may use after `except`, so that a route that's added later is refused too.
const only_for_admins = """
  /_calls/people/* except /_calls/people/list /_calls/people/invite /_calls/people/withdraw
  /_calls/people/set_disabled
  """

fn play_with_course(scene: fn()) {
  play(() => {
    expect signed_in("admin").post_call(Server.starter_set.load()).status() == 200
    scene()
  })
}

// This is called for each of two users, on one server. If the test can't make an export work, it
// prints a line to add here, and a release waits for that.
fn set_up_users(name: Str) -> Customer {
  (user, signed_out, admin) = (joined(name), joined("old-{name}"), signed_in("admin"))
  expect signed_out.post("/_calls/sign_out", "").status() == 204
  ((clerk, _), (leaver, leaver_id)) =
    (invited("clerk-{name}", :editor), invited("left-{name}", :editor))
  reply(user, "")

  Customer {
    people: [user],
    staff: [copy admin, copy clerk],  // They may see every user's data.
    staff_only: [
      "/_calls/people/*",
      "/_calls/starter_set/*",
      "/_calls/team/*",
      "/_calls/triggers/* except /_calls/triggers/list /_calls/triggers/one",
      "/_calls/vocabulary/* except /_calls/vocabulary/list /_calls/vocabulary/one",
    ],
    refused: [(signed_out, "/_calls/account/my_name"), (clerk, only_for_admins)],
    leavers: [(leaver, admin.new_call(Server.people.set_disabled(leaver_id, true)))],
  }
}
