import unicode
import ./scenes { named }

// Each case is tried both ways round.
fn likeness(a: Str, b: Str) -> Likeness {
  expect compare(named(a).name, named(b).name) == compare(named(b).name, named(a).name)
  compare(named(a).name, named(b).name)
}

test likeness {
  "JOSE  LUIS/PENA/NUNEZ", "José Luis/Peña/Núñez"    => :same_person
  "Rosio/Gonsales/Basques", "Rocío/González/Vázquez" => :same_person
  "Ana/Delacruz", "Ana/de la Cruz"                   => :same_person
  "Ana/O Farrill", "Ana/O'Farill"                    => :same_person
  "Ana/Villa Real", "Ana/Villarreal"                 => :same_person
  "Ana/LopezSaldaña", "Ana/Lopes Saldaña"            => :same_person
  "Ana/de León Sanjuan", "Ana/Deleón San Juan"       => :same_person
  "Ana/Flores Hernández", "Ana/Florez Ernández"      => :same_person
  "Missha/Paz", "Misha/Paz"                          => :same_person

  "Ana/Deloshoyos", "Ana/de los Hoyos"               => :doubtful
  "Sha/Paz", "Za/Paz"                                => :doubtful
  "Shara/López/Ruiz", "López/Ruiz/Sara"              => :doubtful
  "Ana/Ofarrill", "Ana/O'Farrill"                    => :doubtful
  "Ana/Cruzalas", "Ana/Cruz Salas"                   => :doubtful
  "Ana/Dellago", "Ana/del Lago"                      => :doubtful
  "Ana/Machado", "Ana/Mac Hado"                      => :doubtful
  "Ana/Mac Ado", "Ana/Mac Hado"                      => :doubtful
  "Ana/Martnez/Ruiz", "Ana/Martínez/Ruiz"            => :doubtful
  "Ana/Ruiz/Gonzlaez", "Ana/Ruiz/González"           => :doubtful
  "Ana/Ruiz/Grcía", "Ana/Ruiz/García"                => :doubtful
  "Ana/de la Fuete", "Ana/de la Fuente"              => :doubtful
  "Deh Las/Martnez", "De Laz/Martínez"               => :doubtful
  "Ana/Martnez/Gonzlaez", "Ana/Martínez/González"    => :doubtful
  "Ana/Hernández/Ruiz", "Ana/Fernández/Ruiz"         => :doubtful
  "Ana/Rivera/Ruiz", "Ana/Rivero/Ruiz"               => :doubtful
  "Ana/Mora/Ruiz", "Ana/Mota/Ruiz"                   => :doubtful
  "Ana/López/Ruiz", "Ana/Ruiz/López"                 => :doubtful
  "Ana/López/Ruiz", "Ana/López/Soto"                 => :doubtful
  "Ana/López/Ruiz", "Ana/López"                      => :doubtful
  "Ana/López/H", "Ana/López"                         => :doubtful
  "Ana/López/Ruiz", "López/Ruiz/Ana"                 => :doubtful
  "Ana/Hdez.", "Ana/Hernández"                       => :doubtful
  "José/López/Ruiz", "José Luis/López/Ruiz"          => :doubtful
  "Pepe/López/Ruiz", "José/López/Ruiz"               => :doubtful
  "Lupe/López/Ruiz", "Guadalupe/López/Ruiz"          => :doubtful
  "Roza/López/Ruiz", "Rosalía/López/Ruiz"            => :doubtful
  "Chuy/López/Ruiz", "Jesúz/López/Ruiz"              => :doubtful
  "Ma./López/Ruiz", "María/López/Ruiz"               => :doubtful
  "Fransico/López/Ruiz", "Francisco/López/Ruiz"      => :doubtful

  "Ana/López/Ruiz", "Eva/López/Ruiz"                 => :different_person
  "Pedro/López/Ruiz", "Pablo/López/Ruiz"             => :different_person
  "Ana/López/Ruiz", "Ana/Soto/Medina"                => :different_person
  "Ana de la Luz/Paz", "Inés de la Cruz/Paz"         => :different_person
  "Ana/de la Rosa", "Ana/de la Torre"                => :different_person
}

test "a short word or an initial that changes within a surname is doubtful" {
  (a, b) = each(
    ("Ana/de la Mora/Ruiz", "Ana/de la Mota/Ruiz"),
    ("Ana/Rivera Soto/Paz", "Ana/Rivero Soto/Paz"),
    ("Juan/López/Ruiz Jr.", "Juan/López/Ruiz Sr."),
    ("Juan/López/Ruiz II", "Juan/López/Ruiz III"),
    ("Juan/López S.", "Juan/López"),
    ("Juan/López/S.", "Juan/López/Z."),
  )
  expect likeness(a, b) == :doubtful
}

test "a short form or a name in the wrong order is doubtful, even if it's written another way" {
  (a, b) = each(
    ("Mª/López/Ruiz", "María/López/Ruiz"),
    ("Kike/López/Ruiz", "Enrique/López/Ruiz"),
    ("López/Ruiz/Ana", "Ana/Lopes/Ruiz"),
  )
  expect likeness(a, b) == :doubtful
}

// Returns the text in other spellings that are read the same way.
fn rewritten(text: Str) -> List<Text> {
  swaps = [
    ("b", "v"),
    ("v", "b"),
    ("z", "s"),
    ("s", "z"),
    ("qu", "k"),
    ("co", "ko"),
    ("y", "i"),
    ("i", "y"),
    ("p", "pp"),
    ("f", "ph"),
    ("a", "á"),
    ("a", "ª"),
    ("o", "º"),
  ]
  swaps.map(((written, other)) => text.replace(written, other))
}

test "how a name is spelled never makes a doubtful one a different person" {
  shortened = short_forms.map(((short, full)) => ("{short}/paz", "{full}/paz"))
  others: List<(Text, Text)> = [
    ("ma/paz", "maria/paz"),
    ("ana/hdez", "ana/hernandez"),
    ("vazquez/ruiz/rosa", "rosa/vazquez/ruiz"),
    ("quiroz bravo/eva", "eva/quiroz/bravo"),
    ("flores/ruiz/sofia", "sofia/flores/ruiz"),
  ]
  for (a, b) in shortened + others {
    for other in rewritten(a) { expect likeness(other, b) == :doubtful }
    for other in rewritten(b) { expect likeness(a, other) == :doubtful }
  }
}

test "all the listed forms of one name are doubtful, however they're spelled" {
  for (a, name_of_a) in short_forms {
    for (b, name_of_b) in short_forms {
      if a == b or name_of_a != name_of_b { continue }
      for other in rewritten(a) {
        expect (other, b, likeness("{other}/paz", "{b}/paz")) == (other, b, :doubtful)
      }
    }
  }
}

test "a name with ph for f resembles all that it did, and is never a spelling fix" {
  (before, after) = each(("", "/Paz"), ("Ana/", ""))
  for word in ["fe", "fani", "rafa", "fifi", "adolfo", "estefani"] {
    with_ph = "{before}{word.replace("f", "ph")}{after}"
    expect likeness(with_ph, "{before}{word}{after}") == :doubtful
    for other in mistyped(word) + ["{word[..2]}", "{word}ela", "jose{word}"] {
      found = likeness(with_ph, "{before}{other}{after}")
      expect (word, other, found) != (word, other, :different_person)
    }
  }
}

// Cousins often share a given name and one surname.
test "a real surname that's a typo away from another is doubtful" {
  (a, b) = each(("Rojas", "Rosas"), ("Valdez", "Valadez"), ("Barrera", "Varela"))
  expect likeness("José/López/{a}", "José/López/{b}") == :doubtful
}

const alphabet: Str = "abcdefghijklmnopqrstuvwxyz"

// Returns the word with each letter dropped, with any other in its place or before it, and swapped
// with the next.
fn mistyped(word: Str) -> List<Text> {
  var found = List<Text>()
  for at in 0..=word.size {
    (head, tail) = (word[..at], word[min(at + 1, word.size)..])
    found.push("{head}{tail}")
    for c in alphabet.chars { found.extend(["{head}{c}{tail}", "{head}{c}{word[at..]}"]) }
    if at + 2 <= word.size {
      found.push("{head}{word[at + 1..at + 2]}{word[at..at + 1]}{word[at + 2..]}")
    }
  }

  found.filter(each => not each.is_empty())
}

// These words meet the middle one at a vowel, so they don't change how it's said.
test "a change to one word of a surname is judged as it would be alone" {
  (before, after) = each(("de la ", ""), ("Ruiz de ", ""), ("", " Ortiz"), ("de ", "-Ochoa"))
  for word in ["mora", "rivera", "hernandez", "jr", "ii", "s"] {
    for other in mistyped(word) {
      for others in ["Ana/", "Ana/Paz/"] {
        expect (likeness("{others}{before}{word}{after}", "{others}{before}{other}{after}")
            is :same_person)
          == (likeness("{others}{word}", "{others}{other}") is :same_person)
      }
    }
  }
}

test "no word of a surname gains or loses a sound, whichever letter stands beside it" {
  set_time_limit(120s)
  for word in ["saldana", "angel", "llano", "hoyos", "cruz", "mac", "gil"] {
    for other in mistyped(word) {
      if likeness("Ana/{word}", "Ana/{other}") is :same_person { continue }
      for c in alphabet.chars {
        for (before, after) in [("ma{c} ", ""), ("", " {c}an")] {
          (a, b) = ("Ana/{before}{word}{after}", "Ana/{before}{other}{after}")
          expect (a, b, likeness(a, b)) == (a, b, :doubtful)
        }
      }
    }
  }
}

// Returns each word's start and end, for every way to cut that many letters into words.
fn spacings(size: Int) -> List<List<(Int, Int)>> {
  if size == 0 { return [[]] }
  var found = List<List<(Int, Int)>>()
  for start in 0..size {
    for earlier in spacings(start) { found.push(earlier + [(start, size)]) }
  }

  found
}

fn spaced(text: Str, words: [(Int, Int)]) -> Text {
  words.map(((start, end)) => "{text[start..end]}").join(" ")
}

// No letter here changes how the next is said. Some words end as the next begins.
test "words can be joined or split, but none trades letters with another or takes in an initial" {
  text = each("navasala", "cruzsosa", "sannieto")
  for a in spacings(text.size) {
    for b in spacings(text.size) {
      is_traded = a.any(x => b.any(y => x.0 < y.0 < x.1 < y.1 or y.0 < x.0 < y.1 < x.1))
      keeps_initials = a.filter(x => x.1 - x.0 == 1) == b.filter(y => y.1 - y.0 == 1)
      expected: Likeness = if keeps_initials and not is_traded { :same_person } else { :doubtful }
      (first, second) = (spaced(text, a), spaced(text, b))
      expect (first, second, likeness("Ana/{first}", "Ana/{second}")) == (first, second, expected)
    }
  }
}

test "no initial is added to a surname, dropped or changed without an agent" {
  surname = each("López", "Cortés", "Rivera", "Durán")
  for a in alphabet.chars {
    expect likeness("Ana/{surname} {a}.", "Ana/{surname}") == :doubtful
    expect likeness("Ana/{a}. {surname}", "Ana/{surname}") == :doubtful
    for b in alphabet.chars {
      expected: Likeness = if a == b { :same_person } else { :doubtful }
      expect likeness("Ana/{surname} {a}.", "Ana/{surname} {b}") == expected
      expect likeness("Ana/{surname}/{a}.", "Ana/{surname}/{b}") == expected
    }
  }
}

test "no two of these brothers and sisters pass for a spelling fix" {
  family = [
    "Mario", "María", "Marco", "Marcos", "Maira", "Marina", "Mariana", "Mariano", "María Ana",
    "Juan", "Juana", "Juan A.", "Luis", "Luisa", "Lucía", "Daniel", "Daniela", "Ana", "Hanna",
    "Ada", "Sara", "Zara", "René", "Renée", "Adriana", "Ariana", "Alonso", "Alfonso", "Marcela",
    "Mariela", "José María", "María José", "Andrés", "Andrea", "Julio", "Julia", "Julián", "Carla",
    "Clara",
  ]
  for a in family {
    for b in family {
      expect (likeness("{a}/López/Ruiz", "{b}/López/Ruiz") == :same_person) == (a == b)
    }
  }
}

// Surnames that are found in Mexico, each in one spelling.
const real_surnames: Str = """
  Acevedo Acosta Aguiar Aguilar Aguilera Aguirre Alcántara Alfaro Alfonso Alonso Alvarado Álvarez
  Amador Andrade Antonio Aranda Arellano Arévalo Arias Armas Arredondo Arreguín Arreola Arriaga
  Arroyo Ávalos Ávila Ayala Balderas Banderas Barajas Barragán Barranco Barraza Barreda Barrera
  Barrios Barrón Barros Bautista Becerra Beltrán Benítez Bernal Blanco Bravo Briones Bustamante
  Bustos Caballero Cabrera Cadena Caldera Calderón Calvillo Calzada Camacho Camarena Camargo Campos
  Cano Cantú Cárdenas Cardona Carmona Carranza Carrasco Carreño Carreón Carrera Carrillo Carrizo
  Carvajal Casas Casillas Castañeda Castellanos Castilla Castillo Castrillo Castro Cázares Ceballos
  Cerda Cervantes Chávez Cisneros Colín Contreras Cordero Córdova Corona Coronado Corral Corrales
  Correa Cortés Cosío Covarrubias Cruz Cuevas Dávila Delgado Díaz Domínguez Duarte Durán Elizondo
  Enríquez Escalante Escamilla Escobar Escobedo Esparza Espinoza Esquivel Estrada Farías Félix
  Fernández Ferrer Fierro Figueroa Flores Fonseca Franco Frías Fuentes Galicia Galindo Gallardo
  Gallegos Galván Gálvez Gámez García Garza Gaytán Gómez González Gracia Granados Guerra Guerrero
  Guevara Guillén Gutiérrez Guzmán Heredia Hernández Herrera Hinojosa Huerta Hurtado Ibarra Jaimes
  Jaramillo Jiménez Juárez Lara Lazcano Leal Ledesma León Leyva Linares Lira Llamas Lomas López
  Lozano Lucero Lugo Luján Luna Macías Madrigal Magaña Maldonado Manríquez Mares Marín Márquez
  Marrero Martín Martínez Mata Matías Matus Mayorga Medina Medrano Mejía Meléndez Méndez Mendoza
  Mercado Merino Meza Miranda Mireles Molina Mondragón Monreal Monroy Montalvo Montañez Montaño
  Montejo Montero Montes Montiel Montoya Mora Morales Morán Moreira Morelos Moreno Mota Muñoz
  Murillo Nájera Nava Navarro Negrete Nieto Nieves Núñez Ocampo Ochoa Ojeda Oliva Olivares Olivas
  Olivera Olmos Olvera Ontiveros Ordóñez Orduña Ornelas Orozco Orta Ortega Ortiz Osorio Pacheco
  Padilla Palacios Palomino Palomo Paniagua Pantoja Parada Pardo Paredes Parra Parrilla Partida
  Patiño Peña Perales Peralta Peraza Pérez Pineda Pinedo Ponce Porras Portillo Prado Prieto Puente
  Pulido Quezada Quiñones Quintana Quintero Quiroz Ramírez Ramos Rangel Rendón Rentería Reséndiz
  Reyes Reyna Rico Rincón Ríos Rivas Rivera Robles Rocha Rodas Rodríguez Rojas Román Romero Rosado
  Rosales Rosario Rosas Rosiles Rubio Ruelas Ruiz Sáenz Salas Salazar Salcedo Salcido Saldaña
  Salgado Salinas Salmerón Sánchez Sandoval Santana Santiago Santillán Santos Sarabia Saucedo Sedano
  Segura Serrano Sierra Silva Solano Solís Soria Soriano Sosa Sotelo Soto Suárez Tapia Tejada Tejeda
  Téllez Terán Toledo Torres Toscano Tovar Trejo Treviño Trujillo Urbina Uribe Valadez Valdez
  Valencia Valenzuela Valle Vallejo Valles Varela Vargas Vázquez Vega Vela Velasco Velázquez Vélez
  Venegas Ventura Vera Verdugo Vergara Vidal Villa Villalba Villalobos Villanueva Villarreal
  Villaseñor Villegas Vital Yáñez Zamora Zamudio Zapata Zaragoza Zárate Zarco Zavala Zepeda Zúñiga
  Zurita
  """

test "no two of these surnames pass for a spelling fix" {
  surnames = real_surnames.words().list()
  var confused = List<Text>()
  for at, a in surnames {
    for b in surnames[..at] {
      if compare(named("José/López/{a}").name, named("José/López/{b}").name) is :same_person {
        confused.push("{b} {a}")
      }
    }
  }

  expect confused == []
}

// The claims on `compare` trust `rough_surname_sound`, so this doesn't ask it. These letters are
// always heard, so a word that gains one sounds different.
test "a letter that's heard is doubtful anywhere in either surname, and never detaches" {
  (before, after) = each(("Ana/", ""), ("Ana/", "/Paz"), ("Ana/Paz/", ""))
  for surname in real_surnames.words() {
    word = spelling.words(surname)[0]
    for letter in "aodfmnprt".chars {
      if word.contains("{letter}") { continue }
      for at in 1..word.size {
        for rest in [word[at..], word[at + 1..]] {
          slipped = "{word[..at]}{letter}{rest}"
          found =
            compare(named("{before}{word}{after}").name, named("{before}{slipped}{after}").name)
          expect found == :doubtful
        }
      }
    }
  }
}

fn expect_no_typo_detaches(word: Str, before: Str, after: Str) {
  for typo in mistyped(word) {
    (a, b) = ("{before}{word}{after}", "{before}{typo}{after}")
    expect (a, b, likeness(a, b)) != (a, b, :different_person)
  }
}

test "no typo in a real surname detaches" {
  set_time_limit(120s)
  for surname in real_surnames.words() {
    expect_no_typo_detaches(spelling.words(surname)[0], "Ana/", "")
  }
}

// One letter does the most to a short word, and to these letters.
test "no typo in a short word detaches, in any part of a name" {
  set_time_limit(120s)
  (before, after) = each(("", "/Paz"), ("de ", "/Paz/Ruiz"), ("Ana/", ""), ("Ana/de la ", "/y"))
  for x in "cdeghlqs".chars {
    for y in "aehlu".chars {
      for rest in ["", "e", "l", "ia"] { expect_no_typo_detaches("{x}{y}{rest}", before, after) }
    }
  }
}

test "any Latin letter is one letter of a typo, even ß or æ" {
  for code in 0..0x2_0000 {
    c = Char.of(u32(code)) else continue
    if not (unicode.is_letter(c) and unicode.script(c) is :latin) { continue }
    for (a, b) in [("He{c}", "H{c}e"), ("Li", "L{c}i"), ("Vega", "Ve{c}a"), ("Ge", "{c}e")] {
      expect (a, b, likeness("Ana/{a}", "Ana/{b}")) != (a, b, :different_person)
    }
  }
}

test "two initials resemble each other only if they sound alike" {
  for a in alphabet.chars {
    for b in alphabet.chars {
      expect (likeness("{a}./Paz", "{b}./Paz") is not :different_person)
        == (spelling.sound("{a}") == spelling.sound("{b}"))
    }
  }
}

// An h is the one letter that's heard or not by what stands before it in its word.
test "an h is heard after c, s or p, and nowhere else, in any part of a name" {
  (before, after) = each(("", "/Paz"), ("Ana ", "/Paz"), ("Ana/", ""), ("Ana/Paz/Salas ", ""))
  for c in alphabet.chars {
    expected: Likeness = if c is 'c' | 's' | 'p' { :doubtful } else { :same_person }
    for (head, tail) in [("", "ara"), ("eli", "a"), ("mar", "i"), ("la", "ton"), ("jo", "")] {
      (a, b) = ("{before}{head}{c}{tail}{after}", "{before}{head}{c}h{tail}{after}")
      expect (a, b, likeness(a, b)) == (a, b, expected)
    }
  }
}

test "any name is itself, and the order of two names doesn't matter" (a: Name, b: Name) {
  expect compare(a, a) == :same_person
  expect compare(a, b) == compare(b, a)
}
