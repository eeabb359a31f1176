expect words(" Ma. de JESÚS  Nu\u{301}n\u{303}ez-Peña") == ["ma", "de", "jesus", "nunez", "pena"]

test "every Latin letter makes a word" {
  for code in 0..0x2_0000 {
    c = Char.of(u32(code)) else continue
    if unicode.is_letter(c) and unicode.script(c) is :latin { expect words("{c}").size == 1 }
  }
}

fn sound_alike(a: Str, b: Str) -> Bool { sound(a) == sound(b) }

test sound_alike {
  "vazquez", "basques"     => true
  "jimenez", "gimenes"     => true
  "hernandez", "ernandez"  => true
  "arellano", "areyano"    => true
  "rocio", "rosio"         => true
  "emma", "ema"            => true
  "hernandez", "fernandez" => false
  "chano", "cano"          => false
  "guerra", "gerra"        => false
  "rene", "renee"          => false
}

fn slips_between(a: Str, b: Str) -> Int { slips(a.char_list(), b.char_list()) }

test slips_between {
  "", ""                 => 0
  "", "ana"              => 3
  "ana", ""              => 3
  "garcia", "gracia"     => 1
  "martinez", "martnez"  => 1
  "martnez", "martinez"  => 1
  "mario", "maria"       => 1
  "castillo", "carrillo" => 2
}
