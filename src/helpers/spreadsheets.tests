// Downloading, uploading and saving a spreadsheet, which is French unless a call says otherwise.
import calls { ExportCall, Upload }
import server/scenarios { TestClient }
import ../../share/sheet_limits { max_file_bytes }
import ../sheet_downloads { Scope }
import ../sheet_uploads { Review }

pub fn download(client: TestClient, scope: Scope) -> Text {
  client.send(Server.sheet_downloads.get("fr", scope))
}

pub fn upload(client: TestClient, file: [u8], tag: Str = "fr") -> Review {
  client.send(uploading(tag, file))
}

pub fn uploading(tag: Str, file: [u8]) -> ExportCall<Review> {
  sent = Upload<max_file_bytes> {
    client_file_name: "a.csv",
    client_content_type: "text/csv",
    bytes: file,
  }

  Server.sheet_uploads.review(tag, sent)
}

pub fn saving_ready(reviewed: Review) -> ExportCall<()> {
  ready = reviewed.rows.filter(it => it.verdict is :ready).map(it => it.row)
  Server.sheet_uploads.save(reviewed.language.tag, ready)
}
