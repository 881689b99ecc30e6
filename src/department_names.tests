expect key(" Customer \u{200b}\t CARE\u{ad} ") == "customer care"
expect key("E\u{200b}\u{301}tudes") == key("études") and key("Etudes") != key("Études")
expect key("\u{200b} \u{0}\u{3000}").is_empty()

// These still count as different, as README.md says. The second has a Cyrillic letter.
expect key("Satış") != key("SATIŞ") and key("S\u{430}les") != key("Sales")

// These are Unicode's lists, written out so as not to share a mistake with the library's.
table stands_for(code: Int) -> Str? {
  0x9..=0xd or 0x20 or 0x85 or 0xa0 or 0x1680 or 0x2000..=0x200a => " "
  0x2028 or 0x2029 or 0x202f or 0x205f or 0x3000 => " "
  0x0..=0x1f or 0x7f..=0x9f => ""
  0xad or 0x34f or 0x61c or 0x115f or 0x1160 or 0x17b4 or 0x17b5 or 0x180b..=0x180f => ""
  0x200b..=0x200f or 0x202a..=0x202e or 0x2060..=0x206f or 0x3164 or 0xfe00..=0xfe0f => ""
  0xfeff or 0xffa0 or 0xfff0..=0xfff8 or 0x1bca0..=0x1bca3 or 0x1d173..=0x1d17a => ""
  0xe0000..=0xe0fff         => ""
  else                      => none
}

test "each character counts as a space, as nothing or as itself" {
  set_time_limit(5m)
  plane = each(0, 1, 14)  // The others have no spaces or invisible characters.
  for code in plane * 0x10000..(plane + 1) * 0x10000 {
    c = Char.of(u32(code)) else continue
    expect key("a{c}b") == unicode.name_key("a{stands_for(code) else "{c}"}b")
  }
}
