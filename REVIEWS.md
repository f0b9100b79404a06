# Reviews

## 2027-01-09, of 2d5459e

Two bugs were found, both in what the page shows. No wrong year, link or verdict was worked out.

### Bugs, worst first

**1. A link's number hides a star's distance, which then reads as another.**

- Input: chapter 9 at 390 by 844, with no goal planned. Draw Lantern–Halcyon, Halcyon–Tern and Halcyon–Ember, which are all in the known solution. Choose Tern.
- Right: Lantern shows "231 years". The distance is what a player chooses a link by, and README.md lists "no number covers anything" as tested for each chapter's solution.
- Seen: Lantern–Halcyon's number lies over all three digits, just before the word "years", so Lantern reads as "303 years". A tap there removes Lantern–Halcyon, where a tap on a distance otherwise links that star.
- Also: with chapter 9's whole solution at 360 by 740 and Tern chosen, 265 hides Ember's 355 too. It isn't only on phones. With chapter 10's solution at 1024 by 700 and Marrow chosen, 774 hides Ember's 445. A plan's notes weren't covered in any run.

**2. On a phone, dismissing a notice brings back an older one, about a link that's gone.**

- Input: chapter 3 at 390 by 844. Draw Lantern–Halcyon, Halcyon–Tern and Halcyon–Nacre. Two seconds later, draw Tern–Nacre, and press Dismiss on its notice.
- Right: no notice shows. README.md says that up to 900 pixels wide, "only the latest notice about drawing shows".
- Seen: "Linked Halcyon and Nacre, in place of Halcyon and Tern." takes its place, as if that had just been done. The links are 823 and 271, and Halcyon–Nacre isn't on the map. The foot of the window stays covered until that one times out or is dismissed too.

### For the owner to decide

- **The notice of a replacement can cover Undo.** In chapter 3 at 390 by 844, scrolled so that the plan's bar is at the top, it lies over the button for five seconds, and a tap on Undo does nothing. Known limits allows this, but it's just when Undo is wanted.
- **Drawing what Hint names can go round for ever.** In chapter 3, draw Lantern–Tern and then Lantern–Halcyon. Hint names Halcyon–Nacre, which replaces Lantern–Halcyon. Hint then names that, and so on. It does say "Remove another link to make room", as the ticket asks, but not which.
- **Two tabs that save at once lose a link without a word,** even on different chapters, as Known limits says. By script, that happened 10 times in 10 at the same instant, twice at 5 ms apart, and never at 20 ms. A player is unlikely to meet it.

### What was tried

All of it was on the built page in Chromium, by mouse, keyboard and emulated touch. No real phone or screen reader was tried.

- 123 random games, of some 2,200 moves, on chapters and made-up skies, in seven windows from 320 to 1366 pixels wide. They drew, replaced, removed, undid and reloaded, with a goal planned. Each note, "spoils" mark and link at stake, and the final list and goals, matched a model written apart from the code. No note or number overlapped a star, its lettering, a note or a number.
- The solutions of every chapter and of skies 1 to 6, in six windows, with each star chosen and no plan. That found bug 1.
- Two tabs on one sky, a change during a drag, a frozen tab, going back to a cached page, and storage that's full or blocked. A full one gives a warning.
- Quick replacements, a double click, help opened during a drag, and the keys after a notice is dismissed.
- 22 odd addresses, up to and past the largest sky, and 1,500 presses of New sky. The slowest took about 0.1 s.

A tap within a second or so of a fast emulated flick was often lost. Chromium does the same on a page with just one button, so that isn't counted.
