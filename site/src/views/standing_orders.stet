// The rules, as the player is told them.
import ./sheet { Sheet }

pub view StandingOrders(on.close) {
  <Sheet title="Standing orders" on.close={on.close()}>
    <ol class="orders">
      <Order title="Getting out">
        "Pay for your great work and pass it within eight sessions. Nearly everyone is against it, so save favors as well as crowns. Those marked ★ will change a vote on it. While it has the floor, the stars follow that vote as it stands, with the mood and any projects. At other times they leave the mood aside."
      </Order>
      <Order title="How members vote">
        "A bill scores +2 with a member if it helps what they love, +1 for what they like and −1 for what they dislike. Hurting an interest scores the opposite. A tax loses 1 with everyone, and the great work loses 2. Above 0 they vote aye, below 0 they vote no, and at 0 they abstain."
      </Order>
      <Order title="Majorities">
        "A bill needs more than half of the votes cast. Abstentions aren’t cast, and a tie falls. The count that you see is exactly what will happen."
      </Order>
      <Order title="The order of bills">
        "A session has four bills and three votes. Click a bill’s name to take it up, or drag it to the top. When a bill passes, the party that it helped gets +1 on the session’s next vote, and the party that it hurt gets −1. Beside each bill are its ayes less its noes, with nothing on offer: “now” if you take it up now, and “next” if the bill on the floor passes first."
      </Order>
      <Order title="Earning favors">
        "When a bill passes, each of its sponsors owes you a favor. Dotted coins show who they are. Nobody owes more than three."
      </Order>
      <Order title="Spending favors">
        "A favor adds the member’s limit, from 1 to 4, to their score. You can call in one from each member on a bill. It’s gone when the vote is held, whether or not the bill passes. Take up another bill first, and you get it back."
      </Order>
      <Order title="Local projects">
        "Attach up to three to a bill, for +2 with each member. You pay only if it passes. The member then owes you a favor, and their seat is a step safer. Each member can have one between elections."
      </Order>
      <Order title="Next session">
        "You can see the four bills that will be dealt next, except in session 8. Beside each are its ayes less its noes in today’s House, with no mood or offers. In a short window, press “Show all four”."
      </Order>
      <Order title="Holding a bill over">
        "While the result of a session’s last vote is showing, you can hold over one bill that’s left, for free, except in session 8 or once the great work has passed. It takes the place of next session’s bill of the same kind: the tax, the pet cause, or the second of the two measures. The displaced bill is never heard, so one with an open pledge can’t be displaced. Until you go on, you can take it back or choose another. Once dealt, it has fresh sponsors, and can be held over again. Holding it over doesn’t mend a pledge that was broken when it went unheard."
      </Order>
      <Order title="Giving a pledge">
        "Give a member your word that a later bill will pass, for +2 on this vote alone, on top of any favor or project. The bill must help what they love. It can be one of next session’s, or one of today’s that isn’t on the floor, unless this is the session’s last vote. A member holds one pledge at a time, and a bill is pledged to one member at a time. None can be offered on the great work. A purple ring and a scroll mark the holder, and the ring is dashed while you can still take it back. Once the vote is held the pledge is open, whether that vote passes or falls."
      </Order>
      <Order title="Pledging too much">
        "You can pledge more bills than can be heard. If holding a vote would leave this session or the next with more pledged bills than votes, a warning by the main button gives that session and both numbers. It counts pledges that are open or on offer, but not those set aside, or one for the bill on the floor, and it doesn’t allow for a coming election. On a session’s last vote, you’re told instead whose pledges of today’s bills it would break. There’s no such count when the great work is about to pass."
      </Order>
      <Order title="Settling a pledge">
        "It’s kept when its bill passes, which earns nothing more. It’s broken when its bill falls, or is still unheard after the last vote of the bill’s session, and you’re warned before that vote. It’s void if its holder loses office first, and the bill can then be pledged again."
      </Order>
      <Order title="Grudges">
        "A member whose pledge is broken cancels every favor that they owe, even one earned on that very vote. For as long as they sit they bear a grudge, marked by a black ring and a bolt: −2 on every later vote, the great work’s too. Every count, margin and ★ allows for it. They take no more pledges, but can still sponsor bills, have projects and owe you new favors. A newcomer inherits neither pledge nor grudge."
      </Order>
      <Order title="Sounding out the House">
        "When the great work takes the floor, your offers on the bill that it displaces are set aside. They sway nobody and tie up no favor, crown or pledge, and they come back when that bill has the floor again. They’re dropped, at no cost, if another bill comes to first place or a vote is held meanwhile. Offers on the great work are withdrawn when it leaves the floor."
      </Order>
      <Order title="Elections">
        "They follow sessions 2, 4 and 6. Until the last has been held, each member’s card gives their risk of losing. A loser’s favors vanish, so spend those first, or steady the seat with a project. Every risk is drawn afresh afterward."
      </Order>
    </ol>
  </Sheet>
}

view Order(title: Str, children: view()) {
  <li><h3>{title}</h3><p>children()</p></li>
}
