import unicode

test "any character is spelled as it is with its accents taken off" {
  for code in 0..=0x10ffff {
    c = Char.of(u32(code)) else continue
    parts = unicode.nfkd("{c}").char_list()
    bare = parts.filter(part => unicode.category(part) is not :nonspacing_mark)
    if bare.size == parts.size { continue }

    expect spelling("a{c}b", true)
      == spelling("a" + bare.map(part => "{part}").join("") + "b", true)
  }
}

test "every kind of apostrophe is ignored" {
  for c in "'‘’‚‛ʼ´`′＇".chars {
    expect spelling("O{c}Brien", true) == spelling("OBRIEN", true)
  }
}
