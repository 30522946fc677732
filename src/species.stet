// The routes for the growth rates that a forester supplies.
import format
import json { Json }
import server/http { Request, Response, SignedIn }
import server/verbs { Verbs }
import ./growth { Growth }
import ./state { Code, database }

pub fn add_routes(edit router: http.Router<Text>) {
  // allow(mass-assignment): a forester supplies every field of a Growth.
  router.write("PUT /species/:id", put_species)
}

data SpeciesView is Json { id: Text, growth: format.Flat<Growth> }

fn put_species(caller: SignedIn<Text>, request: Request, id: Code, growth: Growth) -> Response {
  database.write(request, caller, (state, _) => {
    state.species.put(id, growth)
    http.json_of(200, SpeciesView { id, growth: format.Flat(growth) })
  })
}
