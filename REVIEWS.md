# Reviews

## 2027-01-09, of 2d5459e

Two bugs were found, both in what the page shows. No wrong year, link or verdict was worked out.

### Bugs, worst first

**1. A link's number hides a star's distance, which then reads as another.**

- Input: chapter 9 at 390 by 844, with no goal planned. Draw Lantern–Halcyon, Halcyon–Tern and Halcyon–Ember, which are all in the known solution. Choose Tern.
- Right: Lantern shows "231 years". The distance is what a player chooses a link by, and README.md lists "no number covers anything" as tested for each chapter's solution.
- Seen: Lantern–Halcyon's number lies over all three digits, just before the word "years", so Lantern reads as "303 years". A tap there removes Lantern–Halcyon, where a tap on a distance otherwise links that star.
- Also: with chapter 9's whole solution at 360 by 740 and Tern chosen, 265 hides Ember's 355 too. It isn't only on phones. With chapter 10's solution at 1024 by 700 and Marrow chosen, 774 hides Ember's 445. A plan's notes weren't covered in any run.

**2. On a phone, dismissing a notice brings back an older one, about a link that's gone.**

- Input: chapter 3 at 390 by 844. Draw Lantern–Halcyon, Halcyon–Tern and Halcyon–Nacre. Two seconds later, draw Tern–Nacre, and press Dismiss on its notice.
- Right: no notice shows. README.md says that up to 900 pixels wide, "only the latest notice about drawing shows".
- Seen: "Linked Halcyon and Nacre, in place of Halcyon and Tern." takes its place, as if that had just been done. The links are 823 and 271, and Halcyon–Nacre isn't on the map. The foot of the window stays covered until that one times out or is dismissed too.

### For the owner to decide

- **The notice of a replacement can cover Undo.** In chapter 3 at 390 by 844, scrolled so that the plan's bar is at the top, it lies over the button for five seconds, and a tap on Undo does nothing. Known limits allows this, but it's just when Undo is wanted.
- **Drawing what Hint names can go round for ever.** In chapter 3, draw Lantern–Tern and then Lantern–Halcyon. Hint names Halcyon–Nacre, which replaces Lantern–Halcyon. Hint then names that, and so on. It does say "Remove another link to make room", as the ticket asks, but not which.
- **Two tabs that save at once lose a link without a word,** even on different chapters, as Known limits says. By script, that happened 10 times in 10 at the same instant, twice at 5 ms apart, and never at 20 ms. A player is unlikely to meet it.

### What was tried

All of it was on the built page in Chromium, by mouse, keyboard and emulated touch. No real phone or screen reader was tried.

- 123 random games, of some 2,200 moves, on chapters and made-up skies, in seven windows from 320 to 1366 pixels wide. They drew, replaced, removed, undid and reloaded, with a goal planned. Each note, "spoils" mark and link at stake, and the final list and goals, matched a model written apart from the code. No note or number overlapped a star, its lettering, a note or a number.
- The solutions of every chapter and of skies 1 to 6, in six windows, with each star chosen and no plan. That found bug 1.
- Two tabs on one sky, a change during a drag, a frozen tab, going back to a cached page, and storage that's full or blocked. A full one gives a warning.
- Quick replacements, a double click, help opened during a drag, and the keys after a notice is dismissed.
- 22 odd addresses, up to and past the largest sky, and 1,500 presses of New sky. The slowest took about 0.1 s.

A tap within a second or so of a fast emulated flick was often lost. Chromium does the same on a page with just one button, so that isn't counted.

## 2027-01-09, second review, of 309d55c

The code is the same as in the review above, so its two bugs stand. This one looked elsewhere, and found two more. Both hide numbers that a player needs. No wrong year, link or verdict was worked out.

### Bugs, worst first

**1. With larger text in the browser, every star's name covers its years.**

- Input: set Chromium's font size to Very large, which is 24 pixels. That's the setting, and not zoom. Open chapter 3 at 1366 by 768, and draw nothing.
- Right: each star's years can be read, as "listens 900–1500" under Nacre. The puzzle turns on them, and nothing else on the page gives the spans in figures. Known limits allows for large lettering only in where notes go.
- Seen: each name's plate hides about the top half of the figures beneath it. Nacre's 900 can't be told from Tern's 300, and Halcyon's 300 and 1900 are both cut. It's so for all four stars, and at 390 by 844 too. At Large, which is 20 pixels, the tops of the figures are already cut off.
- Also: at Very large and 1024 by 700, draw Lantern–Halcyon and skip to the end. The page becomes 1114 pixels wide, and Replay and Skip to the end run off its right edge. At Large that happens at 920 by 700.

**2. On a narrow phone, one star's distance and another's years cover each other.**

- Input: `/?sky=38` at 320 by 640, with the usual text size, no links and no plan. Choose Vesper.
- Right: Marrow shows "648 years", and every star's years can still be read. They're what a player chooses a link by, and 320 pixels is a width that README.md says is tested.
- Seen: Halcyon's "900–1600" lies over the 648, which can't be read. It goes the other way too. In `/?sky=57` with Halcyon chosen, Quill's distance makes Nacre's "300–700" read as "300–70". In `/?sky=158` with Nacre chosen, Vesper's hides the start of Tern's "1000–1400".
- No link's number is involved, so it isn't the first review's bug 1. At 320 pixels, some such overlap was in 9 of skies 1 to 200, and in chapter 9, where only the word "years" is cut. At 360 it was in one sky, and hid no figure.

### For the owner to decide

- **With a light high-contrast theme, the stars can't be seen.** With forced colors emulated, each star that isn't chosen is a black ring on the night sky. Its name still shows, and it can be pressed. With a dark theme the rings show, but a solved chapter's mark is only a bolder digit.
- **A drag that ends on a star's distance may draw nothing.** In chapter 3 at 320 by 640, drag from Tern to the figures of Nacre's "271 years", and no link is drawn. At 360 that's so only at the label's end, and at 390 it links. README.md promises this for a name, years or note, and doesn't mention a distance.
- **Clear can't be undone after a look at another chapter.** Clear chapter 3, open chapter 4 and go back: the links are gone, and Undo is off. README.md doesn't say how long Undo lasts.
- **A save that can't be read at all costs every sky.** README.md allows that for text that isn't JSON, such as a save cut short. It also happens to JSON that names one sky twice. Only outside damage gave either, and the old text stays in storage as `progress.unread`.

### What was tried

All of it was on the released page in Chromium, by mouse, keyboard, emulated touch and script. No real phone, screen reader or high-contrast desktop was tried.

- The ages as they unfold, in 219 random games on chapters and made-up skies, of which 67 won. Each was stopped in the year of every arrival and the year before, some 13,000 stops. The list, the goals' marks, routes and reasons, the verdict and the saved mark matched a model written apart from the code. No hearing or loss in the caption was false or early.
- The lettering and distances of every chapter and of skies 1 to 200, in four windows. That found bug 2. Nothing overlapped at 915 by 412 or 1280 by 600.
- Three sizes of text, which found bug 1, and forced colors.
- Eleven kinds of damaged save, and a save of 3,000 skies, which loaded and took a link in about 0.1 s each.
- 300 replacements, all undone. Back after Next chapter, leaving a chapter while it plays, and when chimes start.
- The keys, with the focus on the timeline, on the list of goals, and on a control that's then removed or disabled.
- A second finger, a right click and a turn of the phone, each during a drag, and a long press. A double tap on a number removed just one link, even where another number moved under the finger.
