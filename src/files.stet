// The files in the workshop's folder.
import io
import ./basics { refusal }
import ./catalog { Catalog, assemblies_sheet, parts_sheet }

pub fn load_catalog(folder: Path) -> Catalog {
  Catalog.parse(read_sheet(folder, parts_sheet), read_sheet(folder, assemblies_sheet))
}

fn read_sheet(folder: Path, name: Str) -> Text {
  io.read_text("{folder}/{name}") catch e { fail refusal("can't read {e.unquoted()}") }
}
