// The library ignores a query parameter that no input reads, so a misspelled one would narrow
// nothing, and the caller wouldn't be told.
import error
import format
import url
import server/http

// The parameters that an input of this type reads.
pub const read_by<T: http.Query>: List<Str> = format.names_of<T, http.InQuery>()

// Fails with 400, and names the parameter, if the request has one that isn't in `taken`.
pub fn refuse_others(request: http.Request, taken: [Str]) {
  (_, query) = request.target().cut('?')
  for parameter in url.parse_query(query else "") {
    if not taken.has(parameter.name) {
      refusal = error.bad_request("this route has no such parameter")
      fail error.with_field(refusal, parameter.name)
    }
  }
}
