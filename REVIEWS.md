# Reviews

## 2027-01-08, at 1f6ca86

One small bug, in the layout. None was found in the rules, the counts or the saving.

### What was tried

All of it was on the released site, in Chromium.

- 44 whole careers of random offers, pledges, reordering and holding over. Every score, count, coin,
  ★, warning, settlement and deal was compared with a model written apart from the code. None of
  those won, so 14 more began from a save with extra crowns and favors, and 13 of them did. Nothing
  differed.
- Reloads of 176 of their saves, two tabs pressing at once, a frozen tab, full storage, and saves
  that were cut short or edited.
- Double clicks, dragging by mouse and by keys with offers made or set aside, pointing at another
  member with a pledge menu open, and odd parliament numbers.
- Twelve of the most crowded screens, in 26 window sizes from 320×568 to 2560×1300. The count, the
  warning, the main button and the first choice of a bill to hold over stayed in sight.
- Not tried: other browsers, a real phone, and whether any parliament can't be won.

### Bugs

1. **On a phone held sideways, tapping a member doesn't bring up their card, and no button goes to
   the order paper.**
   - Input: a touch screen of 844×390. Start parliament 1, and tap Ravi Jupp in the chamber. Or
     press Members, and tap Maud Sallow.
   - Right answer: the card comes into sight, and there's a button for the order paper. README.md
     says "On a phone, a button at the top goes to the order paper, and tapping a member brings
     their card into sight", and an earlier ticket calls 844×390 a phone held sideways.
   - What it did: the page didn't move. The card and the order paper both start 558 px down, in a
     window 390 px tall, so the tap only rings the member's face. There's no "Go to the order
     paper". It's the same at 740×360 and 915×412. Both work at 667×375 and 390×664.

### For the owner to decide

These are gaps that README.md names, or that may be deliberate.

- **A pledge can take away the choice to hold a bill over, and nothing says so beforehand.** This is
  README.md's open question. In parliament 1, after 4 presses, pledge the Bunting Excise to Olive
  Yeo and call the vote. The Beard Tax, the only leftover, can't be held over, and it's too late to
  take the pledge back. Rules mentions this, but the pledge menu and the vote's warning don't.
- **Holding a pledged bill over doesn't save the pledge.** In parliament 1, pledge the Beard Tax to
  Wilbur Larkspur and press 5 times. He takes up a grudge on the same screen that offers to hold
  that bill over. The vote is warned of, and Rules says so.
- **A save that can't be read is dropped without a word.** With one cut short, the page shows the
  opening as if there had been no career, and the next game replaces it. The old text is kept in the
  browser under "chair.unread", but the page doesn't say so.
- **In a large window, pledges push Next session's last bill below the edge,** and it has no fold
  there. With seven open pledges at 1920×1080, that bill's name starts 1,079 px down. The column
  scrolls.

The gaps for saves edited by hand are as README.md says, and play can't reach them: a bill written
in twice is passed twice, and a treasury of 2^63 − 1 gives "Something went wrong" at a passing vote.
