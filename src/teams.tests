import keys
import tasks
import server/scenarios
import ./helpers {
  Team, is_conflict, named, new_team, operator, sign_up, test_keys, with_server, with_team,
}

with scenarios
with Keys, keys.KeyChecks = test_keys()

test "a team is hidden from all but its members" {
  with_team(ann => {
    bo = Team { ..ann, client: sign_up("bo") }
    expect bo.get("/members").status() == 404
    expect bo.client.get("/teams").int_at("items.size") == 0

    expect ann.set_role("bo", "member").status() == 204
    expect bo.get("/members").json_at("items")
      == `[{"account":"ann","role":"owner"},{"account":"bo","role":"member"}]`
    expect bo.client.get("/teams").text_at("items.0.name") == "ann's team"

    expect ann.delete("/members/bo").status() == 204
    expect bo.get("/members").status() == 404
  })
}

test "only an owner manages members, but anyone may leave" {
  with_team(ann => {
    (bo, cy) = (ann.joined_by("bo", "admin"), ann.joined_by("cy", "member"))
    expect bo.set_role("bo", "owner").status() == 403
    expect bo.delete("/members/cy").status() == 403
    expect cy.delete("/members/cy").status() == 204
    expect ann.set_role("nobody", "member").status() == 404
  })
}

test "a team keeps an owner, even if both step down at once" {
  with_team(ann => {
    expect ann.set_role("ann", "admin").status() == 409
    expect ann.delete("/members/ann").status() == 409

    owners = [ann, ann.joined_by("bo", "owner")]
    statuses = tasks.map(owners, owner => owner.set_role(owner.client.name, "member").status())
    expect statuses.sorted() == [204, 409]
  })
}

test "an account creates at most 100 teams, and the operator none" {
  with_server(() => {
    ann = sign_up("ann")
    for _ in 0..100 { _ = new_team(ann) }
    expect is_conflict(ann.post("/teams", named("more")), "too_many_teams")
    expect operator().post("/teams", named("staff")).status() == 403
  })
}

test "a team's name is 1 to 100 characters, however many bytes those take" {
  with_server(() => {
    ann = sign_up("ann")
    expect ann.post("/teams", named("語".repeat(100))).status() == 201
    for name in ["語".repeat(101), ""] { expect ann.post("/teams", named(name)).status() == 400 }
  })
}
