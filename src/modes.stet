// Modes are never copied. Everything gets one of two safe ones, less the umask, and the report
// names the risky bits that were dropped.

pub const file_mode = 0o644
pub const folder_mode = 0o755

pub table Risk | bits: Int | label: Str {
  set_user_id  | 0o4000    | "setuid"
  set_group_id | 0o2000    | "setgid"
  sticky       | 0o1000    | "sticky"
  executable   | 0o111     | "executable"
  group_writes | 0o020     | "group-writable"
  others_write | 0o002     | "world-writable"
}

pub fn file_risks(mode: Int) -> List<Risk> { Risk.all.filter(risk => (mode & risk.bits) != 0) }

// A folder's execute bits only let people enter it.
pub fn folder_risks(mode: Int) -> List<Risk> {
  file_risks(mode).filter(risk => risk is not :executable)
}

expect file_risks(file_mode).is_empty() and folder_risks(folder_mode).is_empty()
expect file_risks(0o4610) == [:set_user_id, :executable]
expect folder_risks(0o3777) == [:set_group_id, :sticky, :group_writes, :others_write]
