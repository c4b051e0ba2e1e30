// Writes and reads an offset as the registry's files hold it. Other programs use those files too,
// so it's just a decimal number and a newline.

// No Size is larger, so no offset takes more bytes to write.
pub const largest_offset: Size = 1 << 56

pub fn format_offset(offset: Size) -> Text { "{offset}\n" }

pub fn parse_offset(contents: [u8]) -> Size? { Size.of(try contents.trim().parse_digits(10)) }

pub proof fn offset_reads_back(offset: Size) { claim parse_offset(format_offset(offset)) == offset }
