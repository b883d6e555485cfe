# The Reluctant Speaker

This is a game of small favors in a parliament of forty. You didn't want the chair, and you may
resign once you've paid for one great public work and got it passed. You have eight sessions, an
empty treasury, and three people who owe you a vote. If the work never passes, you're Speaker for
life.

The game is a web page written in Stet. Stet's pages are experimental, and this one has only been
tried in Chromium.

    stet run --watch    # serves it, and prints its address (needs Node 22.15 or later)
    stet test           # runs the tests, some of them in Chromium
    stet prove          # proves the claims
    stet release        # writes the site to site/dist

## How to play

Choose a great work and take the chair. Each face in the chamber shows how that member will vote,
and each coin is a favor that they owe you. Before each vote you can do two things:

- **Choose the bill.** Click its name on the order paper, or drag it to the top. Pet causes pay
  mostly in favors, and taxes mostly in crowns.
- **Win members over.** Click a member, or use the whip's list, to call in a favor, attach a local
  project or pledge a later bill. The arrow keys move along the benches.

Then press the main button to hold the vote. Save your crowns for the great work, and with them the
favors marked ★. **Rules**, at the top of the page, explains the game as you play.

### An example

1. Leave the Great Lighthouse chosen, type 1 as the parliament's number, and press **Take the chair,
   I suppose**. The Sober Regattas Bill has the floor, with 20 aye and 17 no.
2. Press **Call the vote**. The treasury gains 6 crowns, and you earn 2 favors.
3. Press **Next bill**, and click the Encyclopedias as Ballast Bill. It has 18 aye and 19 no.
4. Open the **Both** tab of the whip's list, and click Maud Sallow. That offers her a project for 4
   crowns and calls in her favor, and the count becomes 19 aye and 18 no.
5. Press **Call the vote**. The bill raises 5 crowns and pays for her project, so you now have 7
   crowns, and are owed 7 favors.

## Rules that must always hold

1. A member votes by their score alone, and the page shows everything that goes into it.
2. A bill passes exactly when its ayes are more than half of the votes cast, and the vote that's
   held is the one that was forecast.
3. A favor adds exactly its giver's limit to their score. Only one that's owed can be called, and
   the vote uses it up, whether the bill passes or falls.
4. A favor vanishes if its giver loses office. Every favor ever given is still owed, or was called
   in, lost or cancelled.
5. A member's name, interests and limit never change while they sit.
6. The treasury changes only when something passes, and is never negative.
7. Every session after the first opens with four different bills, which are the ones that **Next
   session** last showed. Nothing but the great work is voted on twice.
8. Every pledge is open, kept, broken or void, and once it's settled it never changes.
9. An open pledge is held by the sitting member who was given it, and names a bill that's still to
   be heard, this session or next.
10. A member bears a grudge exactly when a pledge to them has been broken.
11. No vote breaks a pledge unless a warning has named its holder. Nor does a vote leave a session
    with more pledged bills than votes without a warning, unless it passes the great work.

## The other rules

### Sessions and votes

A parliament's number decides its first members, its bills and the luck of its elections, so
reloading changes none of them. A session has four bills and three votes. The bill in first place
has the floor, and ordering the bills is free.

A bill scores +2 with a member if it helps what they love, +1 for what they like and −1 for what
they dislike. Hurting an interest scores the opposite. A tax loses 1 with everyone, and the great
work loses 2. The mood, your offers and a grudge are then added. A member votes aye above 0 and no
below it. At 0 they abstain, which isn't a vote cast. The Speaker has no vote, and a tie falls.

Every bill raises money if it passes, and each of its sponsors then owes you a favor, though nobody
owes more than three. It also sets the mood for the session's next vote, which is +1 for the party
that it helped and −1 for the party that it hurt.

### Offers

You can offer a member one favor, one project and one pledge on the same bill. Offers cost nothing
before the vote, and you can take them back until then. They're withdrawn if another bill comes to
first place.

A project adds +2, and has to be one that its member wants. A bill carries three at most, and the
treasury must cover them beforehand. They're paid for only if it passes, and can cost more than it
raises. The member then owes you a favor, has a seat that's a step safer, and wants no other project
until they're re-elected.

### The great work

You can give the great work the floor in any debate, to sound out the House. That calls every favor
that would change a vote on it. It can go to a vote once you can pay for it and its projects, though
you can attach them sooner. It takes up one of the session's votes, and can be tried again if it
falls. You retire once it passes.

While it has the floor, your offers on the first bill are set aside, where they sway nobody and tie
up nothing. They come back when that bill has the floor again, so going straight back leaves the
game as it was. They're dropped if another bill comes to first place, or a vote is held. Putting a
bill first takes the floor from the great work, and other moves of a bill don't. The work's own
offers are withdrawn when it leaves the floor.

### Pledges

A pledge is your word to one member that a named bill will pass. It adds +2 on this vote alone.

- The bill must help the interest that the member loves. It must be one of next session's, or one of
  today's that isn't on the floor. On a session's last vote, only next session's will do.
- A member holds one pledge at a time, and a bill is pledged to one member at a time, counting those
  on offer. None can be offered on the great work, or to a member with a grudge.
- It becomes **open** when the vote is held, whether that vote passes or falls. It stays open if you
  resign before it's settled.
- It's **kept** when its bill passes. That earns nothing more, and the member can take another.
- It's **broken** when its bill falls, or is still unheard after the last vote of the bill's
  session, even a vote that passes the great work. That comes before any election.
- It's **void** if its holder loses office first, and the bill can then be pledged again.

A member whose pledge is broken cancels every favor that they owe. One that's earned on that very
vote counts as earned and then cancelled, and one that's called on it counts as called in. They also
bear a grudge for as long as they sit, which is −2 on every later vote, the great work's too, and
counts in all the advice. They can still sponsor bills, take projects and owe you new favors.

You can pledge more bills than can be heard. If the vote in hand would leave this session or the
next with too many, the warning gives that session and both numbers. It counts pledges that are open
or on offer, but not one that's set aside or is for the bill on the floor, and it doesn't allow for
a coming election. On a session's last vote, today's bills are left to the warning that names
holders. While an unpaid great work has the floor, the warning of too many pledges does show, and
the one that names holders doesn't. When the work is about to pass, there's no warning of too many.

### Holding a bill over

While the result of a session's last vote is showing, you can hold over one bill that's left, for
free. You can take it back or choose another until you go on. There's no holding over in session 8,
or once the great work has passed.

The bill takes the place of next session's bill of the same kind, which is the tax, the pet cause or
the second of the two measures. The displaced bill is never heard, and no other bill changes. So one
with an open pledge can't be displaced, even if an election might yet void that pledge. The pledge
menu doesn't warn of that. Once the held bill is dealt it has fresh sponsors, and can be pledged or
held over again.

### Elections

Elections follow sessions 2, 4 and 6. Each seat draws a number from 0 to 99, and is lost if that's
below its member's risk. The newcomer has a new name, and inherits no debt, pledge or grudge. Every
risk is then drawn afresh. After the last election, the page shows no risks.

### The advice

- **The whip's list** has each favor, project or pair of them that would change a vote, on top of
  what the member has been offered. It hides projects that cost more than the treasury holds. Its
  Pledges tab has those whom a pledge would move, but not if they'd need another offer too.
- **A margin** is a bill's ayes less its noes, with nothing on offer. On the order paper, "now" is
  in today's mood, and "next" is in the mood that the bill on the floor would leave by passing. Next
  session's margins are for today's House, with no mood.
- **A ★** marks a member whose favor would change their vote on the great work. It allows for the
  mood and any project only while the work has the floor. "You hold" counts the debtors who have
  one, and "Promised" is the work's vote with every helpful favor called, and no mood or projects.
- **The clerk** says when the great work is within reach and how many favors an election puts at
  risk. Once the last vote has been held without the work, the clerk says that it won't be built.

### The page

- A dotted coin is a favor that this bill would earn. A purple ring and a scroll mark a pledge, and
  the ring is dashed while it's on offer. A black ring and a bolt mark a grudge. At every seat, the
  hammer for a project and the badge for a pledge are clear of each other, the coins and the scores.
- Next session isn't shown in session 8, or once the great work has passed. It marks a bill that's
  held over, and each choice of one names the bill that it would displace. In a wide, short window
  it's folded until you press **Show all four**, or a bill can be held over.
- Every screen fits a phone, and in a sitting the count and the main button stay in sight, from
  568×320 and 320×568 up. A session's last result shows the first choice of a bill to hold over
  without scrolling, unless a notice pushes it down.
- Wherever the card and the order paper are below the chamber, a button goes to the order paper, and
  picking a member in the chamber or in **Members** brings their card into sight, from its top if it
  doesn't fit. Election night and the ending have no card, so there the names are plain text.
- Whatever a tooltip says can also be found with a keyboard.
- The whole game is saved in the browser after each move, and every tab shows the same one. A tab
  that has slept through a save only catches up at its next press. If a save fails, a notice at the
  top says so until it's dismissed or a save works, and never covers the count, a warning or the
  main button.

## Limits

- No parliament is promised to be winnable, and none is skipped.
- A save is checked as it's loaded. If its favors, pledges or held bill don't add up, the page shows
  the opening instead, and doesn't say why.
- Beyond that, a save that's been edited by hand is its editor's affair. A bill that's written in
  twice can be voted on twice, and a treasury near 2^63 makes a passing vote panic.

## What is proved

The proofs are about the code in site/src/rules. They cover all eleven rules that must always hold,
except for what those say that the page shows. They cover most of the other rules too:

- The scores, the calendar and the ordering of the bills are proved. So is what a vote does to the
  treasury, the debts, the projects and the mood.
- It's proved exactly when an offer is accepted, withdrawn, set aside or brought back, and when the
  great work can go to a vote.
- It's proved how each pledge is settled, what a broken one costs, and what the two warnings list.
- It's proved exactly when a bill can be held over, and which bill it displaces.
- Given the numbers that an election draws, it's proved who loses, that the list of losers is right,
  and that the newcomers inherit nothing.
- The margins, the stars, "You hold" and "Promised" are proved. The whip is proved to miss nobody
  who belongs in its list, and to give the right votes and price for each.

Two things are proved about the page. **Start over** gives up a game only after you've said yes, and
every save goes through one function. Two more are checked on every call: a tab changes only the
game that it was showing, and the ending's button clears only a finished game.

### Where the proofs stop

- They say what a move does if it finishes. Making an offer and reordering the bills are proved
  never to stop with an error. The other moves are only tested for that, by playing whole careers.
  The game checks as it runs that no count overflows, and that the names and bills don't run out.
- They take the tables of bills, works, projects and risks as given.
- They hold for any save that passes the check on loading, but that check misses a repeated bill. So
  two rules are proved only for a game that's played from its start: that no bill is repeated, and
  that too many of today's bills are never left pledged without a warning.

### What is only tested

- Only tests check what the page draws and says, the move that each button makes, the layout and the
  saving. That includes older saves, two tabs at once, and that starting a parliament can't replace
  one in progress. Two tests work out all forty votes from nothing but what the page shows.
- They cover the casting, which is the first House and its debtors, the bills that a number deals,
  the sponsors, and that no two sitting members share a name. They also check that an election's
  numbers run evenly, and that risks are drawn afresh.
- They cover the rest of the advice, which is the clerk's, the order of the whip's list and what it
  hides, the favors that a bill would earn, and those that are called for the great work.
- They cover which pledges a result and an election night report, and why a card offers none.
- A slow model of pledging and holding over, written apart from the code, follows thirty careers of
  random moves. Sixty more careers have to match a record of how they played.
- A player who looks one vote ahead, and gives no pledges, builds each work in at least 21 of the
  first 30 parliaments.

## The code

- site/src/rules has the rules, with no vars or views. Start with voting.stet, house.stet and
  game.stet, whose moves are in game/ by subject. whip.stet, margins.stet and great_work.stet work
  out the advice. proofs/ keeps the proofs that took a long search.
- site/src/speaker.stet holds the saved game, and makes the moves in it.
- site/src/views has a file for each part of the page, with its styles and tests beside it.
  site/layout.css describes the layouts, and has every style that depends on the window's size.
- The tests share site/src/rules/samples.tests for games, and site/src/playing.tests for the page.
  Beside the samples are the slow model, in model.tests, and the careful player, in strategy.tests.

The page uses Stet's look, icons, dialog, tabs, menus, tooltips, notices, list_keys, sortable and
data_table. It leaves out toasts, since a result should stay until it's been read, and a notice
mustn't lie over the vote. It leaves out shortcuts, since a vote can't be undone and a stray key
shouldn't call one. It leaves out zoomable, since the chamber needs the arrow keys for its seats,
and the whip's list and the roster reach the same members on a small screen. Next session folds, and
isn't one of a pair of tabs, so that it can be read beside the order paper.
