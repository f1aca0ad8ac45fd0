// This lets other tests type a line with no connection.
pub fn type_line(id: PlayerId, line: Str) { _ = handle_line(id, line) }
