// Names for invented facilities and their tenants.
import random { Rng }

const places =
  "Alder Beacon Canal Depot Foundry Granite Harbor Juniper Kestrel Larkspur Orchard Quarry"

const roads = "Street Road Hill Park Lane Crossing"
const surnames = """
  Abara Baker Castillo Dang Eriksen Farouk Greene Haddad Ito Jensen Kowalski Lindqvist Mbeki Novak
  Okafor Patel Quinn Rossi Silva Tanaka Underwood Vargas Whitlock Xu Yilmaz Zimmer Brennan Cho
  Delgado Fischer Gupta Hughes Kim Lopez Moreau Nguyen Ortiz Petrov Reyes Singh
  """
const initials = "A B C D E F G H I J K L M N O P R S T V W Y"

const place_list = words_of(places)
const road_list = words_of(roads)
const surname_list = words_of(surnames)
const initial_list = words_of(initials)

fn words_of(text: Str) -> List<Text> { text.words().list().map(word => Text(word)) }

fn pick(edit rng: Rng, words: [Text]) -> Text { words[rng.below(words.size)] }

pub fn facility(edit rng: Rng) -> Text {
  "{pick(edit rng, place_list)} {pick(edit rng, road_list)} Storage"
}

pub fn tenant(edit rng: Rng) -> Text {
  "{pick(edit rng, initial_list)}. {pick(edit rng, surname_list)}"
}
