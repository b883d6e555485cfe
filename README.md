# The Reluctant Speaker

A game of small favors in a parliament of forty. You didn't want the chair, and you may resign once
you've paid for one great public work and got it passed. You have eight sessions, an empty treasury,
and three people who owe you a vote.

It's a web page written in Stet. Stet's pages are experimental, and this one has only been tried in
Chromium.

    stet run --watch    # serves it, and prints its address (needs Node 22.15 or later)
    stet test           # runs the tests, some of them in Chromium
    stet prove          # proves the claims
    stet release        # writes the site to site/dist

## How to play

1. **Order the bills.** A session has four bills and three votes. Click a bill's name to take it up,
   or drag it. Pet causes pay mostly in favors, and taxes mostly in crowns.
2. **Find a majority.** Each face shows how that member will vote, and each coin is a favor that they
   owe you. Click a member, or use the whip's list, to call in a favor or attach a local project.
   The arrow keys move along the benches.
3. **Call the vote.** A bill that passes pays the treasury, and puts its sponsors in your debt.
4. **Save for the great work.** Its picture fills with color as the crowns come in, and the coins
   marked ★ will sway its vote. Elections can take them away first.

**Rules**, at the top of the page, has the rest. The game is saved in the browser after each move,
and a parliament's number gives anyone the same first members and bills.

## The rules that it keeps

These are proved, for every call that returns, about the code in site/src/rules.

- **Members vote from their interests.** Two members who love, like and dislike the same things have
  the same score on a bill, given the same offer, and the same limit if it includes a favor. They
  vote aye above 0 and no below it. What each interest, mood and project adds is only tested.
- **A favor sways a member by exactly their limit.** Anyone who objects by more still votes no, and
  a favor never loses you a supporter.
- **A favor is redeemed once.** Only one that's owed can be called, and the vote uses it up. Every
  favor ever given is counted as still owed, redeemed or lost.
- **A favor vanishes if its giver loses office.** After an election, each lost seat owes nothing, and
  every other has the same member and the same debt. The odds of losing are only tested.
- **A bill passes exactly when its ayes are more than half of the votes cast,** and the vote that's
  held is the one that was forecast.
- **Only a bill that passes pays.** The treasury changes by its revenue less the cost of its projects,
  and is never negative. Each sponsor, and each member who got a project, owes one more favor for
  each of those, up to three. The prices and the choice of sponsors are only tested.

The rest is only tested: all that the page draws and says, the calendar, which offers are accepted,
saving, two tabs at once, and the fit on a phone. So is the balance. A player who looks one vote
ahead builds each work in at least 21 of the first 30 parliaments, but nothing shows that every
parliament can be won.

## Where the brief was silent

- An abstention isn't a vote cast, and a tie falls. The Speaker has no vote.
- A member can be asked for one favor on a bill, so that two can't be stacked to pass their limit.
- A favor is spent even if the bill falls. A project is paid for only if it passes, but the money has
  to be in the treasury beforehand. Every bill but the great work raises money, though its projects
  can cost more than it raises.
- Order matters: a bill that passes cheers one party and sours another for the session's next vote.
- Offers belong to the bill on the floor, and are withdrawn if another takes its place.
- The great work takes up one of a session's votes, and can be tried again if it falls.
- An election's luck comes from the parliament's number, so reloading doesn't change it.

## The code

- site/src/rules has the rules, with no vars or views. Start with voting.stet, house.stet and
  game.stet.
- site/src/speaker.stet holds the saved game, and makes the moves in it.
- site/src/views has a file for each part of the page, with its styles and tests beside it.

The page uses Stet's look, icons, dialog, tabs, tooltips, list_keys, sortable and data_table. It
leaves out toasts, since a result should stay until it's been read; shortcuts, since a vote can't be
undone and a stray key shouldn't call one; and zoomable, since the chamber needs the arrow keys for
its seats, and the whip's list and the roster reach the same members on a small screen.
