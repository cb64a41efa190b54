// The routes by which developers declare applications.
import error
import server/http { Request, Response }
import server/verbs { Verbs }
import ./access { Developer }
import ./app { App, Name }
import ./state { database }

pub fn add_routes(edit router: http.Router<Text>) { router.write("PUT /apps/:name", declare) }

fn declare(developer: Developer, request: Request, name: Str, app: App) -> Response {
  key = error.check_field("name", Name.of(name), "isn't a valid name")
  database.write(request, developer.caller, (state, _) => {
    status: u16 = if state.apps.has(key) { 200 } else { 201 }
    state.apps.put(key, app)
    http.json_of(status, app)
  })
}
