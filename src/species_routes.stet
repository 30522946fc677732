// The routes for the growth rates that a forester supplies.
import format
import json { Json }
import server/http { Request, Response, SignedIn }
import server/verbs { Verbs }
import ./access
import ./growth { Growth }
import ./network { Code }
import ./paging { Page }
import ./state { database }

pub fn add_routes(edit router: http.Router<Text>) {
  router.read("GET /species", list_species)

  // allow(mass-assignment): a forester supplies every field of a Growth.
  router.write("PUT /species/:id", put_species)
}

data SpeciesView is Json { id: Text, growth: format.Flat<Growth> }

fn list_species(_: SignedIn<Text>, request: Request, wanted: paging.Wanted) -> Page<SpeciesView> {
  database.read(request, state => {
    paging.reply(state.species.all().page(wanted.from, wanted.limit, (id, growth) => {
      SpeciesView { id, growth: format.Flat(growth) }
    }))
  })
}

fn put_species(caller: SignedIn<Text>, request: Request, id: Code, growth: Growth) -> Response {
  database.write(request, caller, (state, tx) => {
    access.permit(state, tx, :set_growth)
    state.species.put(id, growth)
    http.json_of(200, SpeciesView { id, growth: format.Flat(growth) })
  })
}
