// What each bill says, in a line.
import ./rules/bills { Bill, Work }
import ./rules/division { Business }

pub fn blurb(business: Business) -> Text {
  match business {
    :bill(proposal) => bill_blurb(proposal.bill)
    :work(work) => work_blurb(work)
  }
}

table work_blurb(work: Work) -> Str {
  :lighthouse  => "So that ships may find the country on purpose."
  :viaduct     => "To join the two halves of the nation, whether they like it or not."
  :observatory => "To learn whether things are run any better elsewhere."
}

table bill_blurb(bill: Bill) -> Str {
  :scarecrows => "For long service by those outstanding in their field."
  :marrows    => "It shall be an offense to snigger at a prize vegetable."
  :parrots    => "A parrot’s evidence shall count, and count again if repeated."
  :cats       => "The cat shall outrank the first mate, as it already believes."
  :whistles   => "Nobody in the county shall be able to say they didn’t hear it."
  :soot       => "Gray is declared the natural color of sails."
  :footnotes  => "No goat may graze within a mile of a primary source."
  :hush       => "Steam hammers are to be operated in a whisper."
  :saturdays  => "The first was a success. The tides are asked to adjust."
  :accordions => "Those in hiding may come out, and may bring it with them."
  :marshes    => "There is perfectly good soil under all that water."
  :sheep      => "Freight must wait until the sheep has made up its mind."
  :harvest    => "Schools shall close from the first pea to the last parsnip."
  :greens     => "Dancing may continue between the rows."
  :cheese     => "Admits cheeses from abroad, including the ones that move."
  :weirs      => "The river is to be returned in the condition it was found."
  :ballast    => "At last, a use for volumes Q to Z."
  :regattas   => "Crews must finish in the boat they started in."
  :hens       => "The eggs are square, and stack beautifully."
  :bridges    => "They are cheaper. Masts will have to make their own arrangements."
  :pulp       => "Applies to the works only, following an amendment."
  :mondays    => "Monday shall begin on Sunday, shortly after lunch."
  :ruins      => "No field may be plowed while it might contain a pot."
  :serpents   => "Closes the shipping lanes until one is seen."
  :patents    => "A professor has noticed that nobody ever applied."
  :ballads    => "Singers must show that it really was the month of May."
  :tomatoes   => "Requisitions the entire crop for cultural purposes."
  :piers      => "Every dock shall have a helter-skelter, and cargo may go round."
  :lunch      => "Not including pudding."
  :skittles   => "Those long, polished aisles have been wasted for centuries."
  :fog        => "Payable by the cubic yard, on all fog brought into port."
  :adjectives => "A fair, modest, prudent, overdue and lucrative measure."
  :chimneys   => "Disguising it as a tree will no longer be accepted."
  :bunting    => "A penny a triangle."
  :beards     => "Charged by the inch, and doubled if stroked thoughtfully."
  :mud        => "The Treasury has found the one thing that never runs out."
  :hats       => "An inspector will call. If he smiles, you pay."
  :oaths      => "The fishing fleet alone should clear the national debt."
  :geese      => "Each goose must apply in person."
  :cogs       => "Assessed per tooth."
}
