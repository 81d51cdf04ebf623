import calls { Edit }
import server/access_test { Customer }
import server/scenarios { TestClient, anonymous }
import server/two_worlds
import ../share/piece { PieceDetails, Title }
import ./importing
import ./main { play }
import ./people
import ./pieces
import ./reset
import ./roles { Role }
import ./testing/accounts { invited, signed_in }

// This finds each export by itself, and fails if someone can use one that isn't for their role.
// Everyone works on the same desk, so all of its data is listed as shared.
test "each route refuses the roles that it isn't for" with scenarios {
  set_time_limit(5m)
  access_test.run(play, set_up_users, [:shared("/*")])
}

// The test above lets a `:shared` route send anything. This one plays a scene twice, changing only
// a secret, and fails if any route then sends an outsider something different.
test "only an admin can tell what a member's email address is" with scenarios {
  set_time_limit(5m)
  role: Role = each(:viewer, :developer, :editor)
  two_worlds.run(play, worlds => {
    (admin, outsiders) = (signed_in("admin"), [invited("bo", role).0, anonymous()])
    quiz_id = admin.send(Server.pieces.add(quiz))
    _ = worlds.secretly_either(
      owner: admin,
      outsiders: outsiders,
      () => admin.post_call(Server.people.invite("Ann", "ann@example.com", :viewer)),
      () => admin.post_call(Server.people.invite("Ann", "amy@example.com", :viewer)),
    )
    for outsider in outsiders { try_guess(outsider, "ann@example.com", quiz_id) }
  })
}

test "a visitor, or someone who has left, can't tell what the desk pays for" with scenarios {
  set_time_limit(5m)
  two_worlds.run(play, worlds => {
    (admin, (leaver, leaver_id)) = (signed_in("admin"), invited("bo", :developer))
    admin.send(Server.people.set_disabled(leaver_id, true))
    (quiz_id, outsiders) = (admin.send(Server.pieces.add(quiz)), [anonymous(), leaver])
    _ = worlds.secretly_either(
      owner: admin,
      outsiders: outsiders,
      () => admin.post_call(Server.importing.add_services("Name,Cost\nTiles,900")),
      () => admin.post_call(Server.importing.add_services("Name,Cost\nVideo,100")),
    )
    for outsider in outsiders { try_guess(outsider, "Tiles", quiz_id) }
  })
}

const quiz = PieceDetails { title: "Quiz", hours: 1 }

// two_worlds can't make up arguments for these calls, so this puts a guess at the secret in each.
fn try_guess(outsider: TestClient, guess: Title, quiz_id: Str) {
  _ = outsider.post_call(Server.importing.add_services("Name,Cost\n{guess},900"))
  _ = outsider.post_call(Server.importing.add_pieces("Title,Hours,Services\nOn {guess},1,{guess}"))
  _ = outsider.post_call(Server.pieces.update(quiz_id, Edit.of(quiz, PieceDetails {
    ..quiz,
    title: guess,
  })))

  _ = outsider.post_call(Server.reset.set_password(guess, "a-new-password"))
}

// Each role is refused all but what's listed for it, so a route that's added later is tested too.
const for_visitors = "/_calls/account/sign_in /_calls/reset/* /_calls/session /_calls/sign_out"

const for_everyone: Text =
  "{for_visitors} /_calls/account/* /_calls/inventory/* /_calls/history/* /_calls/plans/list"

const for_developers: Text = "/_calls/services/* /_calls/pieces/* /_calls/replacing/* "
  + "/_calls/retiring/* /_calls/importing/* /_calls/plans/*"

const for_editors = "/_calls/protections/* /_calls/plans/*"

fn set_up_users(name: Str) -> Customer {
  (admin, (signed_out, _)) = (signed_in("admin"), invited("old-{name}"))
  expect signed_out.post("/_calls/sign_out", "").status() == 204
  (disabled, disabled_id) = invited("disabled-{name}", :developer)
  admin.send(Server.people.set_disabled(disabled_id, true))
  (developer, _) = invited(name, :developer)
  (editor, _) = invited("editor-{name}", :editor)
  (viewer, _) = invited("viewer-{name}", :viewer)
  (leaver, leaver_id) = invited("left-{name}", :developer)
  _ = leaver.send(Server.pieces.add(PieceDetails { title: "By {name}", hours: 1, year: 2016 }))
  Customer {
    people: [copy developer, copy editor, copy viewer],
    staff: [copy admin],
    staff_only: ["/_calls/people/*"],
    refused: [
      (signed_out, "/_calls/* except {for_visitors}"),
      (disabled, "/_calls/* except {for_visitors}"),
      (developer, "/_calls/* except {for_everyone} {for_developers}"),
      (editor, "/_calls/* except {for_everyone} {for_editors}"),
      (viewer, "/_calls/* except {for_everyone}"),
    ],
    leavers: [(leaver, admin.new_call(Server.people.set_disabled(leaver_id, true)))],
  }
}
