# Reviews

## 2027-01-08, at 1f6ca86

One small bug, in the layout. None was found in the rules, the counts or the saving.

### What was tried

All of it was on the released site, in Chromium.

- 44 whole careers of random offers, pledges, reordering and holding over. Every score, count, coin,
  ★, warning, settlement and deal was compared with a model written apart from the code. None of
  those won, so 14 more began from a save with extra crowns and favors, and 13 of them did. Nothing
  differed.
- Reloads of 176 of their saves, two tabs pressing at once, a frozen tab, full storage, and saves
  that were cut short or edited.
- Double clicks, dragging by mouse and by keys with offers made or set aside, pointing at another
  member with a pledge menu open, and odd parliament numbers.
- Twelve of the most crowded screens, in 26 window sizes from 320×568 to 2560×1300. The count, the
  warning, the main button and the first choice of a bill to hold over stayed in sight.
- Not tried: other browsers, a real phone, and whether any parliament can't be won.

### Bugs

1. **On a phone held sideways, tapping a member doesn't bring up their card, and no button goes to
   the order paper.**
   - Input: a touch screen of 844×390. Start parliament 1, and tap Ravi Jupp in the chamber. Or
     press Members, and tap Maud Sallow.
   - Right answer: the card comes into sight, and there's a button for the order paper. README.md
     says "On a phone, a button at the top goes to the order paper, and tapping a member brings
     their card into sight", and an earlier ticket calls 844×390 a phone held sideways.
   - What it did: the page didn't move. The card and the order paper both start 558 px down, in a
     window 390 px tall, so the tap only rings the member's face. There's no "Go to the order
     paper". It's the same at 740×360 and 915×412. Both work at 667×375 and 390×664.

### For the owner to decide

These are gaps that README.md names, or that may be deliberate.

- **A pledge can take away the choice to hold a bill over, and nothing says so beforehand.** This is
  README.md's open question. In parliament 1, after 4 presses, pledge the Bunting Excise to Olive
  Yeo and call the vote. The Beard Tax, the only leftover, can't be held over, and it's too late to
  take the pledge back. Rules mentions this, but the pledge menu and the vote's warning don't.
- **Holding a pledged bill over doesn't save the pledge.** In parliament 1, pledge the Beard Tax to
  Wilbur Larkspur and press 5 times. He takes up a grudge on the same screen that offers to hold
  that bill over. The vote is warned of, and Rules says so.
- **A save that can't be read is dropped without a word.** With one cut short, the page shows the
  opening as if there had been no career, and the next game replaces it. The old text is kept in the
  browser under "chair.unread", but the page doesn't say so.
- **In a large window, pledges push Next session's last bill below the edge,** and it has no fold
  there. With seven open pledges at 1920×1080, that bill's name starts 1,079 px down. The column
  scrolls.

The gaps for saves edited by hand are as README.md says, and play can't reach them: a bill written
in twice is passed twice, and a treasury of 2^63 − 1 gives "Something went wrong" at a passing vote.

## 2027-01-08, a second review, at a3bbe66

No new bug. The code hasn't changed since the review above, and its bug on a phone held sideways is
still there.

### What was tried

This looked where the first review didn't. The page was the released site, in Chromium.

- **Whether a parliament can be won.** All 9,999 were played for each great work, by the rules alone,
  without a panic. The tests' player, who looks one vote ahead, won 9,950 for the Lighthouse, 9,665
  for the Viaduct and 7,442 for the Observatory. Up to 1,000 varied tries, with bills held over but
  no pledges, then won all the rest but 100 for the Observatory.
- **Saves written by older builds.** 353 saves from 0fd3711, 88a1d00 and 62ca272, some with pledges
  or with offers set aside, each opened with the same votes, debts, treasury and order paper. A
  press in a tab that was left open on either of the last two didn't overwrite a held bill.
- **The advice and the reports,** through 24 whole careers on unedited saves, of which 14 won: the
  clerk's "within reach" and favors at risk, the dotted coins, the order paper's favors, "At stake",
  each passing result's figures, the notes of thanks, and Members with its sorting. All were right.
- **Touch and keys.** Swiping over the order paper, dragging by finger, a cancelled drag, voting with
  a bill lifted, double taps, and the order of Tab. In 3,600 random clicks, taps and keys there was
  no error, and no vote was held without a press of the main button.
- **The browser.** Going Back after another tab had played on or begun a game, storage that's blocked
  or cleared in play, dark mode and forced colors.
- Not tried: other browsers, a real phone and a screen reader.

### For the owner to decide

- **When the game can't be saved, the notice covers the main button on a phone.** Block site data,
  and start a parliament at 390×664, 390×844 or 320×568. "Your changes couldn't be saved on this
  device" lies over "Call the vote" and takes its taps, though README.md says that the button stays
  in sight. One tap on Dismiss clears it, and the next votes don't bring it back.
- **On election night and at the ending, a name in Members leads nowhere.** In parliament 1, after 12
  presses, open Members and tap Ravi Jupp. The table closes and no card appears, since those screens
  have none.
- **More bills can be pledged than can be heard, and nothing says so at the time.** README.md names
  this gap. On parliament 1's first vote, pledge Ravi Jupp the Sea Serpent, Rosalind Pardo the
  Footnotes, Ned Marl the Very Low Bridges and Octavia Thrupp the Bunting Excise. Session 2 has three
  votes, so a grudge is now certain. The first warning comes in session 2, too late to take one back.
- **The clerk still urges a vote when none is left.** In parliament 1, after 50 presses, session 8's
  last result says "Pass the Great Lighthouse, or be Speaker for life" beside "0 votes left".
- **No win was found for the Observatory in 100 parliaments,** among them 3, 130, 177 and 330. That
  doesn't show that they can't be won, and README.md doesn't promise that they can.
