# The Reluctant Speaker

A game of small favors in a parliament of forty. You didn't want the chair, and you may resign once
you've paid for one great public work and got it passed. You have eight sessions, an empty treasury,
and three people who owe you a vote.

It's a web page written in Stet. Stet's pages are experimental, and this one has only been tried in
Chromium.

    stet run --watch    # serves it, and prints its address (needs Node 22.15 or later)
    stet test           # runs the tests, some of them in Chromium
    stet prove          # proves the claims
    stet release        # writes the site to site/dist

## How to play

1. **Order the bills.** A session has four bills and three votes. Click a bill's name to take it up,
   or drag it to the top. Either displaces the great work, and other moves don't. Pet causes pay
   mostly in favors, and taxes mostly in crowns.
2. **Find a majority.** Each face shows how that member will vote, and each coin is a favor that
   they owe you. Click a member, or use the whip's list, to call in a favor, attach a local
   project or pledge a later bill. The arrow keys move along the benches.
3. **Call the vote.** A bill that passes pays the treasury, and puts its sponsors in your debt.
4. **Keep a leftover.** After a session's last vote, you can hold one unheard bill over to the next.
5. **Save for the great work.** Its picture fills with color as the crowns come in, and the coins
   marked ★ will sway its vote. Elections can take them away first.

**Rules**, at the top of the page, has the rest. The game is saved in the browser after each move,
and a parliament's number gives anyone the same first members and bills.

### Sounding out the House

When the great work takes the floor, the offers on the bill that it displaces are set aside. They
come back when that same bill has the floor again, even after a reload. They're dropped, at no cost,
if another bill comes to first place or a vote is held meanwhile. While they're set aside they sway
nobody, and tie up no favor, crown or pledge. The great work's own offers are withdrawn when it
leaves the floor.

### Pledges

**Next session** shows the four bills that will be dealt next, each with its ayes less its noes in
today's House, with no mood or offers. Session 8 shows none. In a wide window that's too short for
it, it's folded to its title until you press **Show all four**, or a bill can be held over.

A pledge is your word to one member that a named bill will pass. It adds +2 to their score on this
vote alone, on top of any favor or project.

- The bill must help the interest that they love. It must be one of next session's, or one of
  today's that isn't on the floor. On a session's last vote, only next session's will do.
- A member holds one pledge at a time, and a bill is pledged to one member at a time, counting those
  on offer. None can be offered on the great work, or to a member with a grudge.
- Until the vote, it's taken back, withdrawn and set aside like any offer. When the vote is held it
  becomes **open**, whether that vote passes or falls.
- It's **kept** when its bill passes. That earns nothing more, and the member can take another.
- It's **broken** when its bill falls, or is still unheard once the last vote of the bill's session
  has been held. That comes before any election. A warning by the main button names the holder
  first.
- It's **void** if its holder loses office first, and the bill can then be pledged again.

A member whose pledge is broken cancels every favor that they owe, including any earned on that very
vote. They also bear a **grudge** for as long as they sit: −2 on every later vote, the great work's
too, which counts in every forecast, margin and ★. They can still take projects and come to owe new
favors, and a grudge doesn't keep them from sponsoring a bill. A newcomer inherits neither pledge
nor grudge.

You can pledge more bills than can be heard, but you're warned. In a debate, if holding the vote
would leave this session or the next with more pledged bills than votes, a warning by the main button
gives that session and both numbers.

- It counts pledges that are open or on offer, but not those set aside, or one for the bill on the
  floor. It doesn't allow for a coming election.
- On a session's last vote, today's bills are left to the warning that names their holders.
- It doesn't show when the great work is about to pass. It does show while an unpaid great work has
  the floor, though the warning that names a pledge's holder doesn't.

In the chamber, a purple ring and a scroll mark a pledge, and the ring is dashed while it's only on
offer. A black ring and a bolt mark a grudge.

These must always hold:

- Every pledge given is in exactly one state: open, kept, broken or void. Once settled, it never
  changes.
- An open pledge is held by the sitting member who was given it, and names a bill that's still to be
  heard, this session or next.
- A member bears a grudge exactly when a pledge to them has been broken, and the page shows
  everything that decides their vote.
- No vote leaves a session with more pledged bills than votes unless you were warned before it, or
  it passes the great work.
- With no pledges given, every parliament plays as it did before there were any.

### Holding a bill over

While the result of a session's last vote is showing, you can hold over one bill that's left on the
order paper. It's free. There's no holding over in session 8, or once the great work has passed.

- It takes the place of next session's bill of the same kind: the tax, the pet cause, or the second
  of the two measures. The displaced bill is never heard, and later sessions' bills don't change.
- Each choice names the bill that it would displace. **Next session** then shows the held bill in
  that place, marked "Held over".
- A bill with an open pledge can't be displaced, even if an election might yet void that pledge.
  The pledge menu doesn't warn of that.
- Until you go on, you can take it back or choose another. The choice survives a reload, and is
  fixed by election night.
- Once dealt, it's a bill like any other. Its sponsors are chosen afresh, and it can be pledged or
  held over again. A pledge that was broken when it went unheard stays broken.

These must always hold:

- Every session after the first opens with four different bills, just those that Next session last
  showed.
- No bill but the great work is voted on twice in a parliament.
- With nothing held over, every parliament plays as it did before any bill could be.

### Limits

- No parliament is promised to be winnable, and none is skipped.
- A save that's been edited by hand is its editor's affair. If its favors, pledges and held bill
  add up, it's played, and a treasury near 2^63 makes a passing vote panic.

## The rules that it keeps

These are proved about the game's rules, in site/src/rules. What the page draws and says, and which
move each button makes, are only tested.

- **Members vote from their interests.** A member's score is the sum that **Rules** gives: what they
  love, like and dislike, the bill's unpopularity, their party's mood, a project, a favor, a
  pledge on offer and a grudge. Nothing else counts. They vote aye above 0 and no below it.
- **A favor sways a member by exactly their limit.** Anyone who objects by more still votes no, and
  a favor never loses you a supporter. A member's name, interests and limit never change while they
  sit, whether at a vote or at an election.
- **A favor is redeemed once.** Only one that's owed can be called, and the vote uses it up.
- **A favor vanishes if its giver loses office.** After an election, each lost seat has a newcomer,
  who owes nothing and doesn't have the name of anyone in the old House. Every other seat has the
  same member and the same debt. The list of losers has each lost seat once, with the member who sat
  there.
- **Only risk and luck decide an election.** Each seat draws a number, without a look at who sits
  there, and is lost exactly when that's below the member's stated risk. That the numbers run evenly
  from 0 to 99 is only tested.
- **The account of favors adds up.** Every favor ever given is still owed, redeemed, lost or
  cancelled. A vote counts just the favors that it called as redeemed, and just what the holders of
  its broken pledges then owed as cancelled. An election counts just what its losers owed as lost,
  and no other move changes those figures.
- **A bill passes exactly when its ayes are more than half of the votes cast.** The forecast is of
  the bill or the great work that has the floor, in today's House and mood, with the offers that
  you've made. The vote that's held is the one that was forecast.
- **Only a bill that passes pays.** The treasury changes by its revenue less the cost of its
  projects, and is never negative. A member owes one more favor for sponsoring it, and one for a
  project, up to three in all, unless that vote breaks a pledge to them. A project meets its
  member's wish and makes their seat a step safer. The choice of sponsors is only tested.
- **An offer is accepted exactly when** its favor is owed, its project is wanted, its pledge meets
  the conditions under Pledges, and the bill then has at most three projects, which the treasury
  covers. The great work's own cost isn't counted until its vote. You can take an offer back until
  the vote, and a bill's offers are withdrawn when another comes to first place. Making offers and
  ordering the bills cost nothing, and a bill that's put first has the floor.
- **Next session's bills are the ones that are dealt,** and their margins are those of today's
  House, with no mood or offers.
- **A bill can be held over exactly when** it's still unheard after a session's last vote, that
  result is showing, and the bill that it would displace has no open pledge. None can be in session
  8, or once the great work has passed. It replaces next session's bill of the same kind, and the
  other three stay. Choosing is free, and can be taken back without a trace until you go on. Later
  sessions' bills don't change.
- **No bill but the great work is voted on twice.** In a game that's played from its start, each
  session opens with four different bills, and one that's been heard or displaced never comes back.
- **A pledge is open, kept, broken or void, and once settled it never changes.** A vote opens just
  the pledges on offer, and keeps or breaks the earlier ones just as Pledges says. An election makes
  just its losers' open pledges void. No other move touches one.
- **An open pledge is held by the sitting member who was given it.** Its bill is one of next
  session's, or is on today's order paper with a vote still to come. That doesn't promise it a
  hearing, since you can pledge more bills than there are votes, or resign first. No member holds
  two open pledges, and no bill has two.
- **A member bears a grudge exactly when a pledge to them has been broken.** They owe nothing after
  the vote that breaks it. They keep the grudge while they sit, and a newcomer has none.
- **No grudge comes unannounced.** Its warning lists exactly the pledges that the vote would break,
  and nobody but their holders cancels a favor or takes up a grudge.
- **Too many pledges never come unannounced.** Their warning lists exactly the sessions that Pledges
  says it should, with the right numbers. In a game that's played from its start, a vote that leaves
  this session or the next with more pledged bills than votes had a warning with just those numbers,
  unless it passed the great work.
- **Sounding out the House and going straight back leaves the game exactly as it was,** by the
  button or by the bill's name. Offers are set aside, brought back and dropped just as it says
  above. While they're set aside they change no forecast and block no offer, and a vote spends only
  the favors and crowns offered on the business that it decides. That they survive a reload is only
  tested.
- **The calendar is kept.** A session has three votes, and its mood ends with it. Elections follow
  sessions 2, 4 and 6, and the eighth is the last. You retire exactly when the great work has
  passed, and it can go to a vote exactly when you can pay for it and its projects.
- **The whip tells the truth.** The whip finds every favor and project that would change a member's
  vote, on top of what they've been offered already. Each has the right price, changes the vote as
  it says, and leaves the rest of that member's offer alone. The Pledges tab has exactly the members
  who can be pledged a bill, and whose vote that would change. The list's order, and the hiding of
  projects that cost more than the treasury holds, are only tested.
- **The order paper's margins are the ayes less the noes with nothing on offer.** "Now" is in
  today's mood, and "next" is in the mood that the bill on the floor would leave by passing.
- **A ★ goes to just those whose favor would change their vote on the great work.** While the work
  has the floor, that counts the mood and any project on offer. At other times it counts neither.
  "You hold" is the number of debtors who have a ★. "Promised" is the work's vote with every favor
  called that would help, and no mood or projects.

Two things are proved about the page itself: **Start over** gives up a game only after you've said
yes, and every save goes through one function. Two more are checked on every call: a tab changes
only the game that it was showing, and the ending's button clears only a finished game. Starting a
new parliament doesn't ask, and it's only tested that it can't replace one in progress.

### Where the proofs stop

- They say what a move does if it finishes. Making an offer and reordering the bills are proved
  never to stop with an error. For the other moves, such as voting, holding a bill over and going
  on, that's only tested, by playing whole careers. The game checks as it runs that no count
  overflows, and that the names and bills don't run out.
- They take the tables of bills, works, projects and risks as given.
- They hold for a saved game too, since it's checked as it's loaded. If its favors, pledges or held
  bill don't add up, the page shows the opening instead, and doesn't say why. The check misses a
  bill that's been written in twice by hand, and such a bill can be voted on twice.

### What's only tested

- **The page.** One test works out all forty votes from nothing but the interests and limits that
  the page shows, and another does so with its marks for pledges and grudges. Others read back the
  count, the stars, the warnings, the choice of a bill to hold over, election night's cards and the
  ending's figures, and check that risks show only while an election is to come.
- **The reports of pledges:** which ones a result and an election night list, and the reason that a
  card gives for offering none. A plain clerk also follows thirty careers of random pledges,
  with and without bills held over.
- **That nothing changes without pledges.** Thirty careers match a record taken before there were
  any.
- **That nothing changes with nothing held over.** Thirty careers of random pledges match, save for
  save, a record taken before any bill could be.
- **The casting:** the first House and its three debtors, which bills a parliament's number deals, a
  held bill's fresh sponsors, and that no two sitting members share a name.
- **The rest of the advice:** whether the great work is within reach, which favors it calls when
  it's brought up, the favors at risk, and those that a bill would earn. Once session 8's last vote
  has been held without the work passing, the clerk says that it won't be built.
- **Saving,** pledges, grudges and a held bill too, older saves, two tabs at once, and a tab that
  has slept through a save, whose next press only brings it up to date.
- **The layout.** Every screen fits a phone, and the count and the main button stay in sight through
  a debate and a result, in sizes from 568×320 and 320×568 up. At every seat, a project's hammer is
  clear of the coins and scores, and a pledge's badge is clear of all three. A session's last result
  shows the first choice of a bill to hold over without scrolling, unless a notice pushes it down,
  and at 1366×768 one click shows all of Next session.
- **Notices.** If the game can't be saved, a notice says so until it's dismissed or a save works. It
  has a row of its own at the top of the page, so it never covers the count, a warning or the main
  button. Whatever notices and warnings show, the count and the button stay in sight in a sitting.
- **Reaching the card and the order paper.** Wherever they come below the chamber, a button at the
  top goes to the order paper, and a tap on a member or on their name in **Members** brings their
  card into sight. All of it shows if it fits above the count, and otherwise it shows from its top.
  Election night and the ending have no card, so there the names are plain text.
- **Tooltips.** Whatever one says can be found with a keyboard.
- **The balance.** A player who looks one vote ahead, and gives no pledges, builds each work in at
  least 21 of the first 30 parliaments, but nothing shows that every parliament can be won.

## Where the brief was silent

- An abstention isn't a vote cast, and a tie falls. The Speaker has no vote.
- A member can be asked for one favor on a bill, so that two can't be stacked to pass their limit.
- A favor is spent even if the bill falls. A project is paid for only if it passes, but the money
  has to be in the treasury beforehand. Every bill but the great work raises money, though its
  projects can cost more than it raises.
- Order matters: a bill that passes cheers one party and sours another for the session's next vote.
- Offers belong to the bill on the floor, and are withdrawn if another bill takes its place.
- A project on the great work is accepted even if the vote must then wait for crowns.
- The great work takes up one of a session's votes, and can be tried again if it falls.
- Once the last election has been held, a card says "No more elections", and no risk is shown.
- An election's luck comes from the parliament's number, so reloading doesn't change it.
- If the great work passes on a session's last vote, that session's unheard pledges are broken. Any
  other open pledge stays open when you resign, and no next session is shown.
- A favor that's called on the vote which breaks its giver's pledge counts as called in. One that's
  earned on that vote shows as a dotted coin, and counts as earned and then cancelled.
- The whip lists a pledge when it would move a member beside what they've been offered already. It
  doesn't list those who'd need a pledge and a favor or a project that isn't on offer yet.

## The code

- site/src/rules has the rules, with no vars or views. Start with voting.stet, house.stet,
  pledges.stet and game.stet. proofs/ keeps the proofs that took a long search, so that they needn't
  be found again.
- site/src/speaker.stet holds the saved game, and makes the moves in it.
- site/src/views has a file for each part of the page, with its styles and tests beside it.

The page uses Stet's look, icons, dialog, tabs, menus, tooltips, notices, list_keys, sortable and
data_table. It leaves out toasts, since a result should stay until it's been read, and a notice
mustn't lie over the vote; shortcuts, since a vote can't be undone and a stray key shouldn't call
one; and zoomable, since the chamber needs the arrow keys for its seats, and the whip's list and the
roster reach the same members on a small screen. Next session folds, and isn't one of a pair of
tabs, so that it can be read beside the order paper.
