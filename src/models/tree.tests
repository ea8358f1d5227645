// The model of the admitted tree.
import file_details
import ../fixtures { upload_folder }

// Returns what `fixtures.stored` should, sorted. It leaves links to the library, which resolves
// them on the disk, and has no budgets.
pub fn expected_tree() -> List<Text> { (expected_below("job/", [""]) + ["job/"]).sorted() }

// `inside` has the real paths of the folders that are being copied.
fn expected_below(shown: Str, inside: List<Text>) -> List<Text> {
  real_folder = inside[inside.size - 1]
  upload_folder().list_names(real_folder).flat_map(name => {
    path: Text = if real_folder.is_empty() { name } else { "{real_folder}/{name}" }
    var lines = List<Text>()
    real = file_details.resolve_inside_text("up", path, :follow) catch _ { return lines }
    kind = upload_folder().stat(real)?.kind
    if kind == :file and upload_folder().read_text(real) != "secret" {
      lines.push("{shown}{name}={upload_folder().read_text(real)}")
    } else if kind == :folder and not inside.has(real) {
      lines.push("{shown}{name}/")
      lines.append(expected_below("{shown}{name}/", inside + [real]))
    }

    lines
  })
}
