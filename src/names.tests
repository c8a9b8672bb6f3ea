test is_plain {
  "Zoë O’Neil-Díaz"      => true
  "Nguye\u{302}\u{303}n" => true
  "محمد ٣"               => true
  "សុខ ចន្ទ"               => true
  "ジョン・スミス"       => true
  "\u{301}tom"           => false
  "tom \u{301}"          => false
  "tom1\u{20E3}"         => false
  "tom\u{34F}"           => false
  "tom\u{16FE4}"         => false
  "tom\u{13441}"         => false
  "to\u{A0}m"            => false
  "山田\u{3000}太郎"     => false
  "tom\n"                => false
  "tom²"                 => false
  "tom €"                => false
  "tom 🎮"               => false
}

fn code_points(property: Str) -> Set<Int> {
  var found = Set<Int>()
  for range in (unicode.property_ranges(property) else panic("not a property")).chunks(2) {
    for code in range[0]..=range[1] { found.add(code) }
  }

  found
}

test "of all the characters, just those that the rule lists may follow a letter" {
  set_time_limit(2m)
  listed = ["L", "M", "Nd", "P"].map(code_points)
  invisible = code_points("Default_Ignorable_Code_Point")
  blank = [0x2D7F, 0x1107F, 0x13440, 0x13441, 0x13442, 0x16FE4, 0x1BC9D]
  for code in 0..=0x10FFFF {
    char = Char.of(code) else continue
    is_listed = 32 <= code <= 126 or listed.any(it => it.has(code))
    expect (code, is_plain("a{char}"))
      == (code, is_listed and not invisible.has(code) and not blank.has(code))
  }
}
