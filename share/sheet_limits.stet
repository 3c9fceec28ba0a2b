// An upload has to have a limit. 5 MB has to work, and once that's saved, its download is twice
// as large, since that has each translation twice.
pub const max_file_bytes = 20_000_000
