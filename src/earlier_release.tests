// Stands in for the releases before 0d7e03d, which saved a trace with any unseen characters that
// were pasted in it. It has today's routes, and one more that saves a flavor just as it's given.
import json { Json }
import server/backend
import server/http
import server/saved_state
import server/scenarios { start }
import server/verbs { Verbs }
import ../share/recipe { FlavorName, Recipe }
import ../share/trace { Traces }
import ./creamery { Creamery }
import ./main { play_program }
import ./people
import ./routes
import ./state { Flavor, database }

data Pasted { name: FlavorName, traces: Traces }
Pasted is Json

fn save_as_pasted(staff: http.Staff<Text>, request: http.Request, pasted: Pasted) -> http.Response {
  database.write(request, staff, (db, tx) => {
    id = tx.new_id()
    db.flavors.insert(id, Flavor { recipe: Recipe { name: pasted.name, traces: pasted.traces } })
    http.text(200, id)
  })
}

fn earlier_main() {
  with saved_state.Store = database.open(state.store_options) {
    people.add_first_admin()
    http.serve(
      "127.0.0.1",
      scenarios.port,
      routes.config(),
      routes.identify,
      backend.error_response,
      store: database.upkeep(),
      router => {
        routes.add(edit router)
        router.write("POST /pasted", save_as_pasted)
      },
    )
  }
}

fn either_release() -> u8 {
  if Env.get("RELEASE") == "new" { return main.main() }
  earlier_main() catch e { panic("{e}") }
  0
}

pub fn play_before_upgrade(scene: fn()) { play_program(either_release, "UTC0", scene) }

pub fn add_as_pasted(edit shop: Creamery, flavor: Recipe) {
  pasted = Pasted { name: flavor.name, traces: flavor.traces }
  shop.flavor_ids[flavor.name] = shop.maker.post("/pasted", json.encode(pasted)).body
}

pub fn upgrade() { start(["RELEASE=new"]) }
