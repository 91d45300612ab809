// Taking and restoring a backup. Each stops the server, and starts it again.
import server/scenarios { kill, read_file_bytes, start, write_file }

const saved_files = ["state.0", "state.1", "state.end", "state.repeats", "state.room"]

pub fn back_up() -> List<List<u8>?> {
  kill()
  backup = saved_files.map(name => read_file_bytes("data/{name}"))
  start([])
  backup
}

pub fn restore(backup: [List<u8>?]) {
  kill()
  for at, name in saved_files {
    if backup[at] is some(bytes) { write_file("data/{name}", bytes) }
  }

  start([])
}
