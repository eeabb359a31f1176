test is_name_part {
  "María de los Ángeles" => true
  "Nu\u{301}n\u{303}ez"  => true
  "Ma. O'Farrill-Díaz"   => true
  "x".repeat(100)        => true
  "x".repeat(101)        => false
  ""                     => false
  " .-"                  => false
  "Juan 2"               => false
  "Juan\n"               => false
  "M\u{430}ria"          => false  // a Cyrillic a
}

test is_line {
  "Elektra #12, León", 200 => true
  "abc", 2                 => false
  "  ", 200                => false
  "a\u{0}b", 200           => false
  "a\u{202e}b", 200        => false  // This would show the rest backward.
}
