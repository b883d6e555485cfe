// Every bill that can come before the House, and the great works.
import ./members { Interest }
import ./voting { Burden }

// A pet cause pays mostly in gratitude, and a tax pays mostly in crowns.
pub table Kind | label: Str  | burden: Burden | sponsors: Size {
  cause        | "Pet cause" | 0              | 4
  measure      | "Measure"   | 0              | 2
  tax          | "Tax"       | 1              | 1
}

pub table Bill | kind: Kind | helps: Interest | hurts: Interest | revenue: u8 | title: Str {
  scarecrows   | :cause     | :farms          | :mills          | 2           | "Scarecrow Pensions Bill"
  marrows      | :cause     | :farms          | :fairs          | 1           | "Dignity of Marrows Bill"
  parrots      | :cause     | :ships          | :books          | 2           | "Parrot Testimony Bill"
  cats         | :cause     | :ships          | :farms          | 1           | "Ships’ Cats (Rank) Bill"
  whistles     | :cause     | :mills          | :fairs          | 2           | "Louder Whistles Bill"
  soot         | :cause     | :mills          | :ships          | 1           | "Soot Appreciation Bill"
  footnotes    | :cause     | :books          | :farms          | 2           | "Footnote Protection Bill"
  hush         | :cause     | :books          | :mills          | 1           | "National Hush Bill"
  saturdays    | :cause     | :fairs          | :ships          | 2           | "Second Saturday Bill"
  accordions   | :cause     | :fairs          | :books          | 1           | "Accordion Amnesty Bill"
  marshes      | :measure   | :farms          | :ships          | 7           | "Harbor Drainage Bill"
  sheep        | :measure   | :farms          | :mills          | 5           | "Sheep Right of Way Bill"
  harvest      | :measure   | :farms          | :books          | 6           | "Longer Harvest Recess Bill"
  greens       | :measure   | :farms          | :fairs          | 6           | "Village Green Turnips Bill"
  cheese       | :measure   | :ships          | :farms          | 7           | "Foreign Cheese Bill"
  weirs        | :measure   | :ships          | :mills          | 6           | "Removal of Weirs Bill"
  ballast      | :measure   | :ships          | :books          | 5           | "Encyclopedias as Ballast Bill"
  regattas     | :measure   | :ships          | :fairs          | 6           | "Sober Regattas Bill"
  hens         | :measure   | :mills          | :farms          | 6           | "Mechanical Hens Bill"
  bridges      | :measure   | :mills          | :ships          | 7           | "Very Low Bridges Bill"
  pulp         | :measure   | :mills          | :books          | 5           | "Minor Poets (Pulping) Bill"
  mondays      | :measure   | :mills          | :fairs          | 7           | "Earlier Mondays Bill"
  ruins        | :measure   | :books          | :farms          | 5           | "Possible Ruins Bill"
  serpents     | :measure   | :books          | :ships          | 6           | "Sea Serpent Sanctuary Bill"
  patents      | :measure   | :books          | :mills          | 7           | "Patent on the Wheel Bill"
  ballads      | :measure   | :books          | :fairs          | 6           | "Accuracy in Ballads Bill"
  tomatoes     | :measure   | :fairs          | :farms          | 6           | "Tomato Throwing Bill"
  piers        | :measure   | :fairs          | :ships          | 7           | "Pleasure Piers Bill"
  lunch        | :measure   | :fairs          | :mills          | 5           | "Three-Hour Lunch Bill"
  skittles     | :measure   | :fairs          | :books          | 6           | "Skittles in Libraries Bill"
  fog          | :tax       | :farms          | :ships          | 22          | "Fog Duty"
  adjectives   | :tax       | :farms          | :books          | 20          | "Adjective Levy"
  chimneys     | :tax       | :ships          | :mills          | 24          | "Chimney Tax"
  bunting      | :tax       | :ships          | :fairs          | 20          | "Bunting Excise"
  beards       | :tax       | :mills          | :books          | 22          | "Beard Tax"
  mud          | :tax       | :mills          | :farms          | 24          | "Mud Duty"
  hats         | :tax       | :books          | :fairs          | 22          | "Amusing Hats Levy"
  oaths        | :tax       | :books          | :ships          | 24          | "National Swear Jar"
  geese        | :tax       | :fairs          | :farms          | 20          | "Goose License"
  cogs         | :tax       | :fairs          | :mills          | 22          | "Cog Tax"
}

pub table Work | title: Str          | cost: u8 | helps: Interest | hurts: Interest {
  lighthouse   | "Great Lighthouse"  | 60       | :ships          | :fairs
  viaduct      | "Grand Viaduct"     | 90       | :mills          | :farms
  observatory  | "Royal Observatory" | 120      | :books          | :mills
}

pub const work_burden = 2
