// The names that a valley's places are given.
import random
import ./survey { Country }

pub const lakes: List<Text> = [
  "Horseshoe Lake", "Dead Arm", "Sickle Mere", "Old Wend", "Heron Water", "Lago Morto", "Eel Pool",
  "Widow’s Elbow", "Halfmoon Lake", "Bittern Mere", "La Falce", "Crook Water", "Lily Lake",
  "Monk’s Pool", "Still Reach", "Lago Storto", "Otter Mere", "Yoke Lake", "Black Water", "La Luna",
  "Pike Pool", "Swan’s Neck", "Lost Reach", "Lago Verde", "Teal Water", "Bishop’s Hook",
  "Sedge Mere", "Lago Muto", "Kettle Lake", "Idle Water", "Carp Pool", "La Serpe",
]

pub const bridges: List<Text> = [
  "Treaty Bridge", "Toll Bridge", "Ponte Grigio", "Drovers’ Bridge", "Queen’s Bridge",
  "Ponte Lungo", "Salt Bridge", "Pilgrims’ Bridge", "Ponte Rosso", "Friendship Bridge",
  "Tanners’ Bridge", "Ponte Alto", "Five Arches", "Customs Bridge", "Ponte Bianco",
  "Bishop’s Bridge", "Penny Bridge", "Ponte Stretto", "Wool Bridge", "Masons’ Bridge",
  "Ponte Gobbo", "Lantern Bridge",
]

const northern_words =
  "Alder Ash Barley Beck Birch Bramble Brock Clover Crane Crow Dove Elder Fallow "
    + "Fern Finch Flax Fox Goose Gorse Hare Hazel Holly Hop Lark Linden Mallow Marl Moss Nettle Oat "
    + "Osier Owl Plover Quince Reed Rook Rowan Rush Rye Sloe Snipe Sorrel Tansy Thorn Vetch Wren"

const southern_words =
  "Alta Amara Bassa Bella Bianca Brina Bruna Canna Cerva Chiara Dolce Edera Fava "
    + "Felce Fonda Fredda Gazza Ghiaia Grama Lenta Lepre Lunga Magra Malva Menta Mora Nebbia Nera "
    + "Noce Nuova Oca Ortica Pigra Quaglia Rana Rosa Rossa Salvia Secca Sola Spina Stella Talpa Volpe"

pub fn farms(country: Country) -> List<Text> {
  match country {
    :aldermark => combined(northern_words, ["* Farm", "* Holm", "* Croft", "* Garth"])
    :serrava => combined(southern_words, ["Ca’ *", "Corte *", "Casa *", "Cascina *"])
  }
}

// Puts each word in place of the star in two of the patterns.
fn combined(words: Str, patterns: [Str]) -> List<Text> {
  var all = List<Text>()
  for word in words.split(' ') {
    for _ in 0..2 {
      all.push(patterns[all.size % patterns.size].replace("*", word))
    }
  }

  all
}

pub fn villages(country: Country) -> List<Text> {
  match country {
    :aldermark => [
      "Eelsby", "Wendham", "Osierwick", "Nethercote", "Saltney", "Marlow End", "Thrupp", "Oxmere",
      "Kirkholm", "Sedgeford", "Abbotsey", "Crookby",
    ]
    :serrava => [
      "Rivalenta", "San Fermo", "Isolella", "Pioppeto", "Belguado", "Sabbiona", "Torricella",
      "Canneto", "Santa Lena", "Mezzana", "Salceto", "Portolo",
    ]
  }
}

// Deals out names in a random order. When they run out it numbers them, so no two are the same.
pub type Deck { names: List<Text>, dealt: Int = 0 }

pub fn Deck.new(take names: List<Text>, edit rng: random.Rng) -> Deck {
  rng.shuffle(edit names)
  Deck { names }
}

pub fn Deck.draw(edit self) -> Text {
  (round, index) = (@dealt / @names.size, @dealt % @names.size)
  @dealt += 1
  if round == 0 { @names[index] } else { "{@names[index]} {round + 1}" }
}

test "a deck never repeats a name" {
  var rng = random.new(1), deck = Deck(["Mere", "Pool"], edit rng), drawn = List<Text>()
  for _ in 0..4 { drawn.push(deck.draw()) }

  expect drawn.sorted() == ["Mere", "Mere 2", "Pool", "Pool 2"]
}
