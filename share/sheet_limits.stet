// An upload has to have a limit, and this is twice what has to work.
pub const max_file_bytes = 10_000_000
