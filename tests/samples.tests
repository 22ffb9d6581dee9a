// Values that the tests of several files share.

import delimited { Header }

pub fn header(name: Str, value: [u8]) -> Header { Header { name, value } }

pub const bad_prefixes: List<Text> = ["", "x".repeat(41), "a b", "a=b", "a\n", "é"]

pub const bad_boundaries: List<Text> = ["", "a ", "a\n", "a\tb", "\u{7f}", "é", "a".repeat(71)]
