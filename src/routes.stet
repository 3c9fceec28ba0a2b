// The server's routes.
import server/backend
import server/http
import ../share/sheet_limits { max_file_bytes }
import ./account
import ./account_mail
import ./backlog
import ./briefs
import ./importing
import ./languages
import ./messages
import ./overview
import ./people
import ./previews
import ./replacing
import ./reset
import ./sample
import ./screens
import ./sheet_downloads
import ./sheet_uploads
import ./state { database }
import ./translations

// To keep one user from filling the server, add `calls_per_tenant` (`stet doc OVERLOAD`).
pub fn config() -> http.Config {
  http.Config {
    logged_params: ["id"],  // The log shows each mutation's id, so it mustn't be a secret.
  }
}

// A save sends a file's rows as JSON, which names each cell and escapes some characters. A
// replacement gets the same room, since it too sends back the translations that it changes.
const upload_options = http.Options { max_body: 3 * max_file_bytes, memory: 512 << 20 }

// A file's add_routes serves its queries and mutations.
pub fn add(edit router: backend.Router) {
  account.add_routes(edit router)
  backlog.add_routes(edit router)
  briefs.add_routes(edit router)
  importing.add_routes(edit router)
  languages.add_routes(edit router)
  messages.add_routes(edit router)
  overview.add_routes(edit router)
  people.add_routes(edit router)
  previews.add_routes(edit router)
  router.with(upload_options, group => replacing.add_routes(edit group))
  reset.add_routes(edit router)
  sample.add_routes(edit router)
  screens.add_routes(edit router)
  sheet_downloads.add_routes(edit router)
  router.with(upload_options, group => sheet_uploads.add_routes(edit group))
  translations.add_routes(edit router)
  backend.add_sign_out(edit router, database)
  router.background(() => account_mail.send_links(database))
}

// Says who sent each request.
pub fn identify(request: backend.Credentials) -> backend.Identity {
  backend.identify(request, database.members())
}
