// The routes for the types of crate and bottle.
import error
import json { Json }
import server/http { Created, Reply, Request, Response, SignedIn, Staff }
import server/verbs { Verbs }
import ./state { Container, database, Kind, Packing }
import ./units { Code, Name }

pub fn add_routes(edit router: http.Router<Text>) {
  router.read("GET /containers", list)
  router.write("POST /containers", add)
}

data ContainerBody is Json { id: Code, name: Name, kind: Kind, packing: Packing? }
data Containers is Json { containers: List<ContainerBody> }

fn list(_: SignedIn<Text>, request: Request) -> Containers {
  database.read(request, state => Containers {
    containers: state.containers.all().to_list().map(((id, Container { name, kind, packing })) => {
      ContainerBody { id, name, kind, packing }
    }),
  })
}

fn add(caller: Staff<Text>, request: Request, new: ContainerBody) -> Response {
  ContainerBody { id, name, kind, packing } = new
  error.check(
    (kind is :bottle) == (packing is not none),
    "A bottle needs a packing, and no other kind has one.",
    code: "bad_packing",
  )

  database.write(request, caller, (state, _) => {
    if state.containers.has(id) { fail error.conflict("That id is in use.", code: "taken") }
    if packing is some(packed) and state.containers.get(packed.crate)?.kind != :crate {
      fail error.new(422, "The packing has to name a type of crate.", code: "unknown_crate")
    }

    state.containers.insert(id, Container { name, kind, packing })
    Created(new).respond()
  })
}
