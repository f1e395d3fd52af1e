// The routes that declare which bottles may offset which. A declaration works in one direction, and
// two of them don't make a third.
import error
import json { Json }
import server/http { Request, Response, SignedIn, Staff }
import server/verbs { Verbs }
import ./lookup
import ./returns { Ratio }
import ./state { database }
import ./units { Code, RatioTerm }

pub fn add_routes(edit router: http.Router<Text>) {
  router.read("GET /interchanges", list)
  router.write("PUT /interchanges/:bottle/:offsets", declare)
  router.write("DELETE /interchanges/:bottle/:offsets", withdraw)
}

data Interchange is Json { bottle: Text, offsets: Text, bottles: Int, count_as: Int }
data Interchanges is Json { interchanges: List<Interchange> }

fn list(_: SignedIn<Text>, request: Request) -> Interchanges {
  database.read(request, state => Interchanges {
    interchanges: state.interchanges.all().to_list().map((((bottle, offsets), ratio)) => {
      Interchange { bottle, offsets, bottles: ratio.bottles, count_as: ratio.count_as }
    }),
  })
}

data RatioBody is Json { bottles: RatioTerm, count_as: RatioTerm }

fn declare(
  caller: Staff<Text>,
  request: Request,
  bottle: Code,
  offsets: Code,
  body: RatioBody,
) -> Response {
  RatioBody { bottles, count_as } = body
  database.write(request, caller, (state, _) => {
    lookup.check_bottle(state, offsets)
    if bottle == offsets or lookup.container(state, bottle).kind is :crate {
      fail error.new(422, "Only a different bottle can offset a bottle.", code: "bad_interchange")
    }

    state.interchanges.put((bottle, offsets), Ratio { bottles, count_as })
    http.json_of(200, Interchange { bottle, offsets, bottles, count_as })
  })
}

fn withdraw(caller: Staff<Text>, request: Request, bottle: Code, offsets: Code) -> Response {
  database.write(request, caller, (state, _) => {
    if not state.interchanges.has((bottle, offsets)) { fail error.not_found() }
    state.interchanges.remove((bottle, offsets))
    http.empty(204)
  })
}
