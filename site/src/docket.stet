// The ten written cases, from the easiest to the hardest.
import ./appeals { Appeal }
import ./cases { Case, Draft }

pub const written_cases: List<Case> = [
  bowler,
  bonnet,
  top_hat,
  nightcap,
  fez,
  boater,
  party_hat,
  tricorn,
  toque,
  crown,
].map(draft => draft.to_case())

const bowler = Draft {
  title: "The Matter of the Bowler",
  hat: :bowler,
  petitioner: "Gertrude, a goose",
  story: "Gertrude found a bowler in 1903, and has been in court ever since. She would like it back.",
  advice: "A ruling overturns others only while it stands itself. Press Re Jack Frost and then Re Drizzle, to file a challenge.",
  reports: [
    (1926, :high, "Re Poultry", "Poultry cannot own property.", [1903]),
    (1949, :middle, "Crumb v. Crown", "A goose is not poultry but a form of weather.", [1926]),
    (1968, :low, "Re Drizzle", "Weather does not bite.", [1949]),
    (1994, :middle, "Re Jack Frost", "Frost bites.", []),
  ],
  wanted: [(1903, :stands), (1949, :stands)],
  model_answer: [Appeal.add(1994, 1968)],
}

const bonnet = Draft {
  title: "The Bonnet and the Scarf",
  hat: :bonnet,
  petitioner: "the Guild of Milliners",
  story: "The Guild has a bonnet to sell, with a matching scarf. It sees a great future in neck.",
  advice: "An appeal can also redirect a challenge. Drag the brass knob on an arrow to another ruling, or press each in turn.",
  reports: [
    (1912, :low, "Re Scarves", "Scarves are free of duty.", []),
    (1928, :high, "Re Brims", "A hat requires a forehead.", [1903]),
    (1952, :high, "Beak v. Board", "Above the neck, a goose is all forehead.", [1928]),
    (1958, :low, "Re Neck Tax", "Scarves are taxed by the yard of neck.", [1912]),
    (1975, :middle, "Re Anatomy", "Above the neck there is only more neck.", [1952]),
  ],
  wanted: [(1903, :stands), (1912, :stands), (1975, :stands)],
  model_answer: [Appeal.redirect(1975, 1952, 1958)],
}

const top_hat = Draft {
  title: "The Mayor's Complaint",
  hat: :top_hat,
  petitioner: "the Lord Mayor",
  story: "The Mayor would rather be measured than elected, but the goose has the taller hat. It must go.",
  advice: "A ruling with a ribbon is under seal, so its challengers are fixed. You'll have to go after them instead.",
  reports: [
    (1915, :low, "Mayor's Case", "Whoever has the tallest hat is mayor.", []),
    (1924, :high, "Re Chimneys", "A top hat is a building, and needs a permit.", [1903]),
    (1937, :low, "Re Ballots", "Mayors are to be elected, not measured.", [1915]),
    (1946, :high, "Re Stovepipe", "No building can be doffed.", [1924]),
    (1955, :low, "Re Turnout", "Nobody has ever been seen to vote.", [1937]),
    (1972, :high, "Ogg v. Shed", "Witnesses saw Mr. Ogg doff a shed.", [1946]),
    (
      1990,
      :middle,
      "Re Witnesses",
      "Every witness so far was three ducks in a coat.",
      [1955, 1972],
    ),
  ],
  wanted: [(1903, :fallen), (1915, :stands), (1924, :stands), (1937, :fallen)],
  model_answer: [Appeal.redirect(1990, 1955, 1946)],
}

const nightcap = Draft {
  title: "The Endless Nightcap",
  hat: :nightcap,
  petitioner: "the Bar Association",
  story: "The nation's lawyers are paid by the hour. They humbly beg that the matter never be settled.",
  advice: "An appeal may point forward in time. Rulings that challenge each other in a loop are left undecided.",
  reports: [
    (1931, :high, "Re Bedtime", "A goose in a nightcap is a pillow.", [1903]),
    (1936, :low, "Re Fees", "Lawyers are paid until the case is over.", []),
    (1953, :high, "Re Pillows", "Pillows do not honk.", [1931]),
    (1958, :low, "Re Haste", "Every case must be over by teatime.", [1936]),
    (1977, :middle, "Inn v. Guest", "Some pillows honk. No refunds.", [1953]),
    (1996, :middle, "Re Lodgings", "The inn was, on inspection, a coop.", [1977]),
  ],
  wanted: [(1903, :undecided), (1936, :undecided)],
  model_answer: [Appeal.add(1936, 1958), Appeal.add(1977, 1996)],
}

const fez = Draft {
  title: "The Fez, or Flowerpot",
  hat: :fez,
  petitioner: "the Royal Gardener",
  story: "Your predecessor tied the law in a knot and left the country. The Gardener just wants to water something.",
  advice: "A loop comes undone when a standing ruling strikes it from outside.",
  reports: [
    (1922, :high, "Re Flowerpots", "A fez is a flowerpot, worn in error.", [1903]),
    (1934, :low, "Re Watering", "Whatever is on a goose must be watered.", []),
    (1945, :middle, "Re Tassels", "No flowerpot has a tassel.", [1922]),
    (1957, :low, "Re Runoff", "Water runs off a goose, and is wasted.", [1934]),
    (1966, :high, "Re Begonias", "A tassel is a kind of begonia, and thirsty.", [1945, 1957]),
    (1983, :middle, "Florist's Case", "Begonias are a hoax.", [1966]),
    (1992, :low, "Re Bouquet", "The court thanks whoever sent the begonias.", [1983]),
  ],
  old_appeals: [(1922, 1966)],
  wanted: [(1903, :stands), (1922, :fallen), (1934, :stands), (1983, :fallen)],
  model_answer: [Appeal.add(1992, 1966), Appeal.add(1903, 1957)],
}

const boater = Draft {
  title: "The Admiralty's Boater",
  hat: :boater,
  petitioner: "Able Seagoose Gertrude",
  story: "Gertrude has been called up, along with her hat. She is prepared to deny the existence of the pond.",
  reports: [
    (1925, :high, "Re Boaters", "A boater is a boat, and belongs to the Navy.", [1903]),
    (1933, :low, "Re Cargo", "A hat on a swimming goose is cargo.", [1903]),
    (1948, :high, "Re Coastline", "We have no coast, and so no Navy.", [1925]),
    (1956, :middle, "Re Wading", "The pond is too shallow for shipping.", [1925, 1933]),
    (1967, :high, "Admiral's Case", "The edge of the pond is a coast.", [1948]),
    (1974, :low, "Re Soundings", "The pond was measured by a man on stilts.", [1956]),
    (1987, :middle, "Re Drought", "There is no pond.", [1967, 1974]),
    (1995, :low, "Re Splash", "The court has fallen in the pond.", [1987]),
  ],
  wanted: [(1903, :stands), (1925, :fallen), (1948, :stands), (1987, :stands)],
  model_answer: [Appeal.add(1903, 1995), Appeal.redirect(1974, 1956, 1933)],
}

const party_hat = Draft {
  title: "The Two Birthdays",
  hat: :party_hat,
  petitioner: "Dr. Quill, veterinarian",
  story: "The goose may keep the hat, but must be kept from the cake. The doctor would rather not think about eggs.",
  reports: [
    (1914, :low, "Re Cake", "Everyone is entitled to cake.", []),
    (1927, :high, "Re Birthdays", "Party hats are for those who were born.", [1903]),
    (1938, :low, "Re Crumbs", "Cake is bread, and bad for geese.", [1914]),
    (1944, :high, "Re Eggs", "An egg is a person, and is born.", [1927]),
    (1959, :middle, "Re Hatching", "A goose has two birthdays, and two cakes.", [1927, 1938]),
    (1963, :high, "Re Omelettes", "That would make breakfast very serious.", [1944]),
    (1978, :low, "Re Greed", "Nobody may have two of anything.", [1959]),
    (1986, :middle, "Re Legs", "The judge who said so had two legs.", [1978]),
    (1999, :high, "Re Brunch", "Breakfast is replaced by brunch.", [1963]),
  ],
  wanted: [(1903, :stands), (1914, :fallen), (1938, :stands), (1963, :undecided), (1978, :stands)],
  model_answer: [Appeal.add(1903, 1986), Appeal.redirect(1963, 1944, 1999)],
}

const tricorn = Draft {
  title: "The Plundered Tricorn",
  hat: :tricorn,
  petitioner: "Captain Honkbeard",
  story: "The Captain, who is certainly not Gertrude, came by this hat honestly and has nothing further to say.",
  reports: [
    (1911, :high, "Re Finders", "Finders are keepers.", []),
    (1923, :high, "Re Plunder", "The hat is plunder, and must go back.", [1903, 1911]),
    (1936, :low, "Re Parrots", "Any bird in that hat is legally a parrot.", [1903]),
    (1942, :high, "Re Receipts", "It isn't plunder if you leave a receipt.", [1923]),
    (1954, :low, "Re Polly", "A parrot must be able to say so.", [1936]),
    (1965, :middle, "Re Honk", "‘Honk’ is a full confession.", [1942, 1954]),
    (1971, :high, "Re Quills", "No goose may sign with its own feather.", [1942]),
    (1983, :low, "Re Translation", "‘Honk’ means ‘no comment’.", [1965]),
    (1997, :high, "Re Disguises", "The translator was the goose, in a wig.", [1983]),
  ],
  wanted: [(1903, :stands), (1911, :stands), (1923, :fallen), (1942, :stands), (1983, :stands)],
  model_answer: [Appeal.add(1954, 1971), Appeal.add(1954, 1997), Appeal.redirect(1965, 1954, 1936)],
}

const toque = Draft {
  title: "The Christmas Sitting",
  hat: :toque,
  petitioner: "Gertrude, urgently",
  story: "It is December. Gertrude wishes to attend dinner as the chef, and has promised to keep the Chief Justice out of it.",
  reports: [
    (1909, :low, "Re Christmas", "Goose shall be served at Christmas.", []),
    (1921, :high, "Re Garnish", "A hat on a goose is a garnish.", [1903]),
    (1935, :low, "Re Manners", "It shall be served first, and offered wine.", [1909]),
    (1943, :high, "Re Parsley", "A garnish must be edible.", [1921]),
    (1951, :middle, "Re Conflict", "No one may be both cook and dinner.", [1903, 1909]),
    (1964, :high, "Judge's Wager", "The Chief Justice has eaten his hat.", [1943]),
    (1969, :middle, "Re Staffing", "Everyone here has two jobs.", [1951]),
    (1976, :low, "Re Licensing", "Geese are unbearable after wine.", [1935]),
    (1985, :high, "Re Marzipan", "That hat was marzipan.", [1964]),
    (1993, :low, "Re Sobriety", "Geese are unbearable, and unemployable.", [1969, 1976]),
  ],
  old_appeals: [(1969, 1993)],
  wanted: [(1903, :stands), (1909, :fallen), (1935, :stands), (1964, :undecided), (1993, :stands)],
  model_answer: [Appeal.add(1903, 1969), Appeal.add(1943, 1951), Appeal.redirect(1964, 1943, 1985)],
}

const crown = Draft {
  title: "The Crown v. Everybody",
  hat: :crown,
  petitioner: "Gertrude the First",
  story: "The crown was left on a low wall. All that remains is to cast a permanent doubt on the courts.",
  reports: [
    (1908, :high, "Re Succession", "Whoever wears the crown is the monarch.", []),
    (1917, :low, "Re Courts", "The courts are always right.", []),
    (1929, :high, "Re Species", "The monarch must be broadly human.", [1908]),
    (1932, :middle, "Re Regalia", "The crown is a hat, and not the goose's.", [1903]),
    (1947, :high, "Re King Otto", "We were once ruled by a turnip.", [1929]),
    (1950, :low, "Re Error", "The courts were wrong about that.", [1917]),
    (1958, :middle, "Re Lids", "A crown has no lid, and so is a fence.", [1932]),
    (1966, :high, "Re Turnip", "King Otto merely resembled a turnip.", [1947]),
    (1973, :low, "Re Re Error", "The courts were wrong to say they were wrong.", [1950]),
    (1982, :middle, "Re Everything", "The earlier rulings were a bit much.", [1958, 1966, 1973]),
    (2000, :low, "Re Millennium", "So was that one.", [1982]),
  ],
  wanted: [
    (1903, :stands), (1908, :stands), (1917, :undecided), (1947, :fallen), (1958, :fallen),
    (1982, :stands),
  ],
  model_answer: [
    Appeal.add(1903, 1929), Appeal.add(1917, 1950), Appeal.add(1966, 2000),
    Appeal.redirect(1982, 1966, 1932),
  ],
}
