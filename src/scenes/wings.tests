// Saving and analyzing wings.
import json
import server/scenarios { kill, start }
import ../main { with_server }
import ../samples { trainer }
import ./steps { analyze, new_team, save_wing }

with scenarios

test "a team's wings are saved for that team alone" {
  with_server(() => {
    (ann, bo) = (new_team("ann"), new_team("bo"))
    id = save_wing(ann, trainer())
    expect ann.post("/wings", `{"name":"Nothing","stations":[]}`).status() == 400

    kill()
    start([])
    expect ann.get("/wings/{id}").json_at("stations") == json.encode(trainer().stations)
    expect bo.get("/wings").int_at("wings.size") == 0
    expect bo.get("/wings/{id}").status() == 404 and bo.delete("/wings/{id}").status() == 404
    expect bo.get("/wings/{id}/analysis").status() == 404
    expect ann.delete("/wings/{id}").status() == 204
    expect ann.get("/wings").int_at("wings.size") == 0
  })
}

test "a wing gets the same analysis as a draft and once it's saved" {
  with_server(() => {
    ann = new_team("ann")
    saved = ann.get("/wings/{save_wing(ann, trainer())}/analysis")
    expect saved.json_at("span_m") == "16.00" and saved.int_at("lift_spread.size") == 48
    expect analyze(ann, trainer()).body == saved.body
  })
}
