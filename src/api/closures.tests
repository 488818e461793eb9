// These write out the bodies that they test. Other scenes post closures by `scenes.close`.
import server/scenarios { day, move_clock }
import /src/scenes { close, with_forest }

with scenarios

test "a forester closes a wet road, and lifts the closure when it dries" {
  with_forest(staff => {
    id = close(staff.forester, :road("ridge"), 1, 19)
    path = "/closures/{id}/lift"
    expect staff.forester.post(path, `{"from":"2027-02-28"}`).text_at("error") == "in_the_past"
    expect staff.forester.post(path, `{"from":"2027-03-21"}`).text_at("error") == "already_over"
    expect staff.forester.post(path, `{"from":"2027-03-10"}`).status() == 200
    expect staff.forester.post(path, `{"from":"2027-03-10"}`).text_at("error") == "already_over"
    expect staff.forester.post(path, `{"from":"2027-03-05"}`).status() == 200

    ann = scenes.sign_up("ann")
    expect ann.get("/closures").json_at("items.0").replace(id, "ID")
      == `{"id":"ID","place":{"road":"ridge"},"reason":"wet","stops":"everything","first":"2027-03-02","last":"2027-03-20","lifted_from":"2027-03-05"}`
    expect ann.post(path, `{"from":"2027-03-03"}`).status() == 403

    move_clock(day * 20)
    expect ann.get("/closures").int_at("items.size") == 0
    expect ann.get("/closures?since=2027-03-20").int_at("items.size") == 1
  })
}

test "only the office posts and lifts other closures" {
  with_forest(staff => {
    for body in [
      `{"place":{"tract":"north"},"reason":"wildlife","stops":"cutting","last":"2040-12-31","season":{"from":"04-01","through":"07-15"}}`,
      `{"place":{"soil":"clay"},"reason":"wet","last":"2027-04-30"}`,
      `{"place":{"road":"ridge"},"reason":"repairs","stops":{"trucks_over":9000},"last":"2027-04-30"}`,
    ] {
      expect staff.forester.post("/closures", body).status() == 403
      posted = staff.office.post("/closures", body)
      expect posted.status() == 201 and posted.text_at("first") == "2027-03-01"

      path = "/closures/{posted.text_at("id")}/lift"
      expect staff.forester.post(path, `{"from":"2027-04-01"}`).status() == 403
      expect staff.office.post(path, `{"from":"2027-04-01"}`).status() == 200
    }
  })
}

test "a closure needs a real place, and days that are still to come" {
  with_forest(staff => {
    good = `{"place":{"road":"ridge"},"reason":"wet","first":"2027-03-05","last":"2027-03-09"}`
    for (part, bad) in [
      ("ridge", "nowhere"),
      (`"road"`, `"tract"`),
      ("2027-03-05", "2027-02-28"),
      ("2027-03-09", "2027-03-04"),
      ("2027-03-09", "9999-12-31"),
      (`"wet"`, `"wet","stops":"cutting"`),
    ] {
      expect staff.office.post("/closures", good.replace(part, bad)).status() == 400
    }

    expect staff.office.get("/closures").int_at("items.size") == 0
  })
}

test "today is the forest's day, and not UTC's" {
  with_forest(staff => {
    scenarios.kill()
    scenarios.start(["TIME_ZONE=Pacific/Honolulu"])
    posted = staff.forester.post(
      "/closures",
      `{"place":{"road":"ridge"},"reason":"wet","last":"2027-03-09"}`,
    )
    expect posted.text_at("first") == "2027-02-28"
  })
}
