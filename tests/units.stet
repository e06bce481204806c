// Sizes in bytes, for both the tests and the scripts in test/.

pub const kib = 1 << 10
pub const mib = 1 << 20
