// Taking a language out as a spreadsheet.
import icons { Icon }
import widgets/menus
import ../../src/sheet_downloads { Scope }

pub view DownloadMenu(tag: Text) {
  action download(scope: Scope) {
    queue if running

    name = "{tag}-{scope.name}.csv"
    sheet = await Server.sheet_downloads.get(tag, scope)
    Files.download(Files.from_bytes(name, "text/csv", sheet))
  }

  <menus.Menu>
    view label() { <Icon name={icons.download}/>"Download" }
    <menus.MenuItem on.click={download(:to_do)}>"To do"</menus.MenuItem>
    <menus.MenuItem on.click={download(:everything)}>"Everything"</menus.MenuItem>
  </menus.Menu>
}
