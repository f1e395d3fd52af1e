// An error's own message is logged, and can't hold text that a person wrote. So a stop's reason is
// carried beside it, and becomes the message only in the response.
import error
import json { Json }
import server/http { Request, Response }

pub fn stopped(reason: Str) -> error.Error {
  failure = error.conflict("The bar is stopped.", code: "stopped")
  error.with_sentence(failure, `{reason}`, [("reason", reason)])
}

data Refusal is Json { error: Text, message: Text }

// Makes the response for any failure.
pub fn respond(request: Request, failure: error.Error) -> Response {
  if failure.code == "stopped" and failure.sentence() is some((_, [(_, reason)])) {
    return http.json(failure.status, json.encode(Refusal { error: failure.code, message: reason }))
  }

  http.coded_errors(request, failure)
}
