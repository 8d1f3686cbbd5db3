// The library skips a query's unknown names, and reads an empty value as none. So a slip would give
// the figures for a wider question than was asked, as if they were right.
import error
import format
import url
import server/http

// The parameters that are read into a Q.
pub const names_in<Q: http.Query>: List<Str> = format.names_of<Q, http.InQuery>()

// Fails with 400 unless each parameter is one of `names`, and has a value.
pub fn check_all_used(request: http.Request, names: [Str]) {
  (_, query) = request.target().cut('?')
  for param in url.parse_query(query else return) {
    if not names.has(param.name) {
      refusal = error.bad_request("isn't a known parameter", code: "unknown_name")
      fail error.with_field(refusal, param.name)
    }

    // An empty `after` asks for the first page.
    if param.value.is_empty() and param.name != "after" {
      fail error.with_field(error.bad_request("can't be empty"), param.name)
    }
  }
}
