// The words that a firm is invented from. A saved firm keeps its own copies, so editing these
// doesn't affect a game that's under way.

// There have to be at least as many pairs of a given name and a surname as there are people.
pub const given_names: List<Text> = split("""
  Ada, Amir, Anouk, Basil, Bea, Bruno, Carmen, Cedric, Chidi, Clara, Dara, Dmitri, Edith, Elif,
  Emeka, Esme, Farid, Fern, Gideon, Greta, Hana, Hugo, Ida, Imran, Ines, Ivo, Jonas, Juno, Kenji,
  Kirsty, Lars, Leila, Lucian, Mabel, Mateo, Mei, Nadia, Nico, Noor, Olive, Omar, Otto, Petra,
  Priya, Quentin, Rafa, Rosa, Rufus, Sanjay, Signe, Tamsin, Theo, Una, Vera, Viktor, Wanda, Wei,
  Xavier, Yusuf, Zora
  """)

pub const surnames: List<Text> = split("""
  Abara, Ashdown, Bakker, Bellweather, Brandt, Castillo, Chaudhry, Costa, Crumb, Dalgleish, Demir,
  Dubois, Eklund, Fairweather, Farouk, Finch, Fontaine, Gallo, Goodbody, Haddad, Halloran, Ibarra,
  Ito, Jansen, Kapoor, Kowal, Larkin, Lindqvist, Mbeki, Merriman, Moreau, Nakamura, Nettle, Novak,
  Okafor, Oyelaran, Park, Pennywhistle, Petrov, Quill, Rahman, Reyes, Rook, Santos, Silva, Sorensen,
  Tanaka, Thistle, Tran, Underhill, Uzun, Varga, Voss, Whitlock, Winterbottom, Wu, Yilmaz, Young,
  Zamora, Zielinski
  """)

pub const departments: List<Text> = split("""
  Accounts, Archives, Catering, Complaints, Design, Exports, Forecasting, Legal, Lost Property,
  Maintenance, Payroll, Publicity, Research, Sales, Stationery
  """)

// A team has one of these in each seat but its lead's.
pub const roles: List<Text> = split("""
  analyst, auditor, buyer, clerk, engineer, intern, planner, proofreader, translator, typist
  """)

pub const clubs: List<Text> = split("""
  archery, astronomy, badminton, baking, beekeeping, bell-ringing, birdwatching, bonsai, book,
  bridge, calligraphy, canoeing, cheese, chess, choir, climbing, croquet, crossword, curling,
  cycling, darts, drama, fencing, film, fossil, gardening, juggling, karaoke, kite, knitting,
  model railway, mushroom, origami, pottery, quiz, rambling, rowing, tango, ukulele, yoga
  """)

pub const former_employers: List<Text> = split("""
  Albatross Air, Anvil Mutual, Barnacle Marine, Beacon Matches, Bobbin Textiles, Bramble Jams,
  Cobble Roadworks, Comet Couriers, Daily Trumpet, Dormouse Beds, Drizzle Umbrellas, Eiderdown Inns,
  Fathom Cables, Foghorn Radio, Gargoyle Gutters, Gingham Diners, Halfpenny Bank, Heron Waterworks,
  Inkwell Press, Jackdaw Salvage, Kestrel Optics, Lantern Pictures, Limpet Glue, Marzipan Foods,
  Meridian Clocks, Nimbus Laundry, Nutmeg Traders, Otter Ferries, Parsnip Farms, Pendulum Lifts,
  Quarry Lane Zoo, Ratchet Tools, Semaphore Rail, Sprocket Toys, Thimble Insurance, Tundra Ices,
  Velvet Theatres, Walrus Carpets, Yonder Maps, Zephyr Fans
  """)

fn split(list: Str) -> List<Text> { list.split(',').map(word => Text(word.trim())) }
