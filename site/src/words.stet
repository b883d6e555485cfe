// Names and phrases that several views share.
import ./rules/house { Seat }

const constituencies: List<Text> = [
  "Much Dawdling", "Little Fuss", "Upper Crust", "Nether Mind", "Long Winded", "Great Snoring",
  "Chipping Teacup", "Port Awry", "Market Dither", "Old Grudge", "New Grudge", "Soggy Bottom",
  "High Dudgeon", "Low Ebb", "Wits End", "Middling", "Far Fetched", "Cold Comfort", "Stoke Rumor",
  "Bishop’s Elbow", "Muddle Green", "Fiddlers Reach", "Tittle", "Tattle", "East Westley",
  "West Eastley", "Moot Point", "Dunroving", "Slight Incline", "Gander Cross", "Pother",
  "Lesser Evil", "King’s Ransom", "Dampney", "Saint Elsewhere", "Hither", "Yon", "Loose End",
  "Drizzlewick", "Last Resort",
]

pub fn constituency(seat: Seat) -> Text { constituencies[seat] }

pub fn signed(number: Int) -> Text {
  if number > 0 { "+{number}" } else if number < 0 { "−{-number}" } else { "0" }
}

pub fn favors(count: Int) -> Text { count.with_noun("favor", "favors") }

pub fn crowns(count: Int) -> Text { count.with_noun("crown", "crowns") }

fn listed(names: [Text]) -> Text {
  if names.size < 2 { return names.join("") }
  "{names[..names.size - 1].join(", ")} and {names[names.size - 1]}"
}

pub fn pledges_to(names: [Text]) -> Text {
  "{if names.size == 1 { "pledge" } else { "pledges" }} to {listed(names)}"
}

expect listed(["Ada"]) == "Ada" and listed(["Ada", "Bea", "Cy"]) == "Ada, Bea and Cy"
expect Set.of(constituencies).size == 40
