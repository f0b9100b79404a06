# A Century to Say Hello

A puzzle about being late on purpose. Each star has a few centuries in which someone is there to listen, and you have a few links to draw between them. A greeting that comes too early is lost, so it often has to go the long way round.

Drag from one star to another to link them, or press one and then the other. Press a link's number to remove it. With no links left, a new link replaces your newest. Then play the ages, and read who heard whom and who got an answer. You can drag along the timeline to look back, and press a goal or a line of the list to see it by itself. It works by mouse, touch or keyboard, and `?` lists the keys.

While you're drawing, press a goal to plan it. The map then follows that goal's message, and choosing a star shows what each link from it would do.

There are ten chapters. **New sky** makes up another from a number, which is in its address, so a friend can play the same one. The browser remembers your links and what you've solved.

    stet run --watch    # serves it at http://127.0.0.1:8080
    stet test           # needs Node 22.15 or later, and Chromium
    stet test --scripts # also tries larger font sizes
    stet prove
    stet release        # writes the site to site/dist

It's written in Stet, whose pages are experimental. It has only been tried in Chromium.

## The rules

1. An arrival year is the exact sum of the whole-year delays of the links on the way.
2. A star relays a message once, on its first arrival within the listening span. Earlier arrivals are lost.
3. No answer leaves before the greeting that it answers has arrived.
4. There are never more links than the sky allows.
5. What a plan says is exactly what happens when that link is drawn and the ages are played: each year, each loss and each spoiled goal.
6. Planning by itself never changes the links or saved progress, and never solves a sky.
7. A replacement removes the newest link, adds the one that was drawn, and touches no other.
8. One Undo of a replacement brings back exactly the links that there were, with the same one newest.
9. On the map, no name, span of years, distance or link's number hides another.
10. Asking Hint again and again, and doing what it says, reaches links that win, from any links.

Where SPEC.md is silent, the page decides this:

- A link works both ways, and its length is rounded up to a whole year, so nothing outruns light.
- A span includes both its first year and its last.
- Every star says hello once, in its first year. Relaying and answering take no time.
- Every star that hears a greeting answers it. The answer spreads by the same rules, so it may come home by another route. It counts only if the greeter is still listening, and nobody answers an answer.
- An address that names a chapter or a sky always gives the same one, and each keeps its own links.
- If an address gives `sky`, that alone decides. Otherwise `chapter` does, and with neither, the page opens the first chapter that isn't solved. An empty value counts as not given, the first of two values counts, and other parts are ignored.
- An address that names no real sky or chapter shows "Nobody is listening here", with a way back. It never opens another.
- If a saved link or solved mark can't be read, the rest are kept. If the saved text can't be read at all, the game starts afresh.
- As the ages play, no event is told or drawn before its year, until they have ended once. Events of one year are told together.
- The map chooses its comets with hindsight. They're the routes that will matter, and any other answer is shown only if it will get home.
- The ages end a century after the last listener, even with a message in flight.
- A hint stays until its link is drawn, or the links win some other way. If the links already win, Hint says so.
- Hint names the first missing link of one known solution, and changes no link itself. With no links left, it also names the newest link that isn't in that solution: "One solution links Halcyon and Nacre. First remove the link between Lantern and Tern." Each pair is in the order of the timeline's rows. The second sentence follows the links as they change, and goes while a link is left.
- A picked line lets go when the timeline goes back and takes it off the list. A picked goal stays picked, and so does a line that's the same as a goal. A line shows a greeting and its answer, so it's the same as a goal that asks for that answer, but not as one that asks only to be heard.
- A drag that ends on a star's name, years, distance or note ends on that star, and the line snaps there first. One that ends in empty sky draws nothing.
- A link's number keeps clear of the stars, their names and years, and the other numbers. It lies on its link, away from other links if it can, and near the middle. If its link has no clear place, it takes the nearest one to the side, and a dotted stem ties it to the link.
- While a star is chosen, each other star shows its distance, in its own color. That goes above the star, or else in the nearest clear place round it, where a thin line ties it to the star. It stays inside the map, and keeps off the stars, their names and years, the links' numbers and the other distances. Pressing it links that star. Choosing a star moves no number.
- On a phone, or in any window up to 900 pixels wide, the timeline stays at one distance from the map. The verdict and the goals come straight after it, and then the list. The caption has room for four lines, and scrolls if it needs more.
- A finger moves the year by tapping the timeline or sliding along it, and not by scrolling the page from it.
- A sky is solved when the ages end with every goal met. A goal is for a greeting to be heard, to be answered, or never to be heard.
- A solved made-up sky shows "Solved" beside its heading. That's earned and kept just as a chapter's mark is.
- Made-up skies use Stet's own random generator. The pinned skies, below, are what guards shared addresses.
- No line shows through a star's name, its years, its distance or its note. The cross that marks a loss moves along its link, to stay in sight.

### Larger text

- At any font size from 16 to 24 pixels, in a window from 320 pixels wide, the map's figures can be read and every control fits the window's width. The masthead and the toolbar wrap if they have to, and a short window scrolls, so that the map is never under 280 pixels high.
- The map's lettering grows with the browser's font size, as far as the map has room. The limit is a font size of a twentieth of the map's width when it's upright, and 0.028 of its width when it's sideways, but never less than the usual 16. So a phone 320 pixels wide stays at 16, and one 390 wide stops at 19.5. It takes an upright map 480 wide, or a sideways one 858 wide, to reach 24. A link's number stops growing at 24 on any map.
- The timeline's lettering also stops growing where its names or its years would run together.

### Replacing a link

- With no links left, linking two stars that aren't linked yet replaces the newest link. That's the one drawn most recently of those on the map, in whichever tab, and it's the same after a reload. The new link is then the newest. While a link is left, nothing is marked or replaced.
- A notice says what was done, as in "Linked Halcyon and Nacre, in place of Halcyon and Tern." Each pair is in the order of the timeline's rows. In a window up to 900 pixels wide, only the latest notice about drawing shows, so that they don't pile up over the map. One that it has displaced never shows again, even if the window is widened.
- While a star is chosen or dragged from with no links left, the link that would go is dashed, and its number is struck through. A screen reader gets that as the number's description.
- A replacement is one change, to save, undo or redo.

### Planning

- While drawing, even with no links, pressing a goal plans it, and pressing it again stops. There's one plan at a time, and it always shows the present links. It isn't saved or undone, and each sky opens with none.
- A plan starts on its goal's greeting. A "gets an answer" goal can switch to Answer while the greeting is heard, and returns to Greeting when it stops being heard.
- The map and the timeline draw the message's routes so far. The sender's note is like "sends 0", and a hearer's like "hears 823". A star where the message is only ever lost shows its nearest miss, the earlier on a tie, as "777, 123 early" or "1329, 829 late".
- If the chosen star has the message, each star that isn't linked to it says what that link would do. That's "has it already", if it has the message by the year that this would arrive, whether or not it's still listening. Otherwise it's the year, as "1169, in time", or early or late. The timeline marks those years.
- A link can change when the greeting is heard, and so when the answer leaves. By rule 5, its note gives the year that would really come of it. If the chosen star would then have no answer to pass on, the note is "never sent".
- If the chosen star lacks the message, the caption says so, and the map shows distances in place of notes.
- Whichever star is chosen, another is marked "spoils" if linking the two would break a goal that the present links meet. The caption names those goals while a drag snaps to that star, or it's pointed at or focused. The link can still be drawn. Notes and warnings show even with no links left.
- With no links left, rule 5 means that the notes and warnings for a new link allow for the one that it would replace. So a star is marked "spoils" if losing that link would break a goal, and its note is "never sent" if the chosen star would no longer get the message. The routes, and the notes of the chosen star and those linked to it, still show the present links.
- The plan is hidden while the ages play, and returns with the drawing. A goal that's picked at that moment becomes the plan. If it was the plan already, it keeps its message. A picked line that isn't the same as a goal changes nothing.
- A note goes above its star, or else in the nearest clear place round it, where a thin line ties it to the star. It keeps off the stars, their lettering, the links' numbers and the other notes. One that the others would crowd out chooses its place first.
- In a window up to 900 pixels wide, a bar just above the map changes the planned goal and its message. Planning moves neither the map nor the timeline.

## What's proved

The proofs cover what the game works out, for every sky and every choice of links. That takes in rules 1 to 5, 7 and 10, and a part of rule 6. Rules 8 and 9, on Undo and the map's lettering, are only tested. So is all that the page does with the answers: which link a press or a drag draws, what's shown, and what the browser saves and reads back.

**Links**

- A link's delay is its length rounded up, is at least a year, and is the same both ways.
- A sky never has more links than it allows, or the same link twice. Removing a link changes no other.
- Linking two stars that aren't linked yet adds that link as the newest. With no links left, the one that was newest goes, and otherwise none does. The rest stay, in their order.
- The link that the game picks to mark is the one that a new link then replaces.
- Loading a list of links keeps those that can be drawn, in their order, up to the sky's limit. So if the browser gives back the list that the player drew, the links are the same, with the same one newest.

**Messages**

- A star hears a message only while it's listening, and exactly one delay after a linked star sent or heard it. It misses no arrival within its span, and the one that it hears is the first.
- The same links always give the same years, in whatever order they were drawn.
- The routes of a greeting and its answer are made of real links, whose delays add up to the years that they took. Each star on a route had the message from the one before. Which of two routes is given, when they arrive together, is left open.
- A star that has a message sends it once down each of its links, except the one that it came by. Each such flight leaves in the year that the star sent or heard it, takes its link's delay, and is rightly marked as heard, heard already, too early or too late.
- A star answers a greeting only if it hears it, and then always does, in that year. If the answer gets home, that's later still, and while the greeter is listening.
- The list of who heard whom has one line for each star that heard each greeting, and no others, in the order of their years.

**Goals and addresses**

- A goal counts as met exactly when its greeting is heard, answered or never heard, as it asks. Links win exactly when they meet every goal.
- An address's `sky` and `chapter` values are read as the sky that they name, or as none, and never as another. No two skies save their links under the same name. Finding those values in the address, and what the page then opens, are only tested.

**Hints**

- The link that's picked to remove is the newest that isn't in the known solution. There's none while a link is left.
- From any links, removing that one and drawing the link that's picked to draw, over and over, wins. It takes no more hints than the sky allows links. That the caption names those two links is only tested.

**Plans**

- A plan follows the very message that the ages would play. It has the right year for each star that sends it, hears it or misses it. Of several misses it gives the nearest, and the earlier on a tie.
- The forecast for a new link is what happens once it's drawn: the year that the message leaves and arrives, and whether that's in time, early or late, or else that the star has it already, or that it's never sent. That holds for an answer too, even where the link changes the greeting's route, and for a link that replaces another.
- An "is heard by" goal is met by a link that's forecast to bring the greeting to its hearer in time. So is a "gets an answer" goal, by one that's forecast to bring the answer home in time.
- A link is said to spoil exactly the goals that are met now and would be missed once it's drawn. That allows for any link that it replaces. So a link that spoils none never undoes a win.
- Setting a plan's goal or its message saves nothing. The rest of rule 6, that planning changes no link and solves no sky, is only tested.

Which stars are given a forecast or a warning is only tested. So are their words, including the count of years in "123 early".

Working out the years, the goals, the list, the flights and the links to load always ends, and never crashes. Working out a route always ends too. It isn't proved that routes, plans or drawing a link can never crash.

The claims are in site/src/rules/, place.stet and game.stet. They rest on a link's delay, whether a year is in a span, and whether two stars are linked. Each of those has a claim of its own, worded apart from the code.

## What's checked as it runs

Every sky can be solved with the links that it allows. That's checked each time that one is made, by playing a known solution, which has to use every link. It's proved that no sky skips the check, and that the solution wins in whatever order it's drawn.

## What's only tested

- That the claims say what the rules do. The years are compared with a model that steps through them one at a time, and uses none of the code's helpers. That's done on small random networks, on every chapter's solution, and on random attempts at chapters and made-up skies.
- That an address goes on giving the same sky. Some 660 made-up skies are pinned, and so is the order of each chapter's stars, by which saved links name them. If one of those tests fails, the change has broken shared addresses or saved links.
- That chapters 2 to 8 have one solution each, and that making up a sky comes to an end. A made-up sky may have several solutions, or one with fewer links.
- That the page marks a sky as solved only when the ages end with every goal met.
- That the list, the goals, the caption, the map and the timeline show no event before its year, and that the caption leaves out none of its story. Once the ages have ended, the list, the goals and the timeline stay filled in.
- That the page marks, replaces and names the newest link, and that one Undo brings back the links in their order. Random runs of drawing, removing, undoing, redoing and reloading, in two tabs, are compared with a plain model.
- Which flights are drawn, which loss explains a missed goal, and all else that the page says and draws.
- That a plan's notes and warnings on the page are what the ages then show, and that planning changes no link, saves nothing and solves nothing. The forecasts are also compared with the year-by-year model.
- That a hint is only for a missing link, on a sky that isn't won, that whatever is picked is among the goals or in the list, and that a plan follows an answer only while there is one. Those are checked after every event of every page test.
- That doing what the caption's hint says wins, from random links on each chapter and ten made-up skies, with a plan and without.
- Which notices show. Random runs of drawing, dismissing, waiting and resizing are compared with a plain model.
- That damage to saved progress loses only what's damaged.
- That no number covers anything. Each chapter's solution is measured in Chromium, in eleven sizes of window. Random links are tried on a model of the lettering.
- That no note covers anything or is cut off. Every part of every chapter's solution, with every plan and chosen star, is tried on a model of the lettering, and so are the whole solution with each link as the newest, and random links. Each whole solution is measured in Chromium on the two smallest maps, with its first goal planned.
- That no distance covers anything or is cut off, and that each is on top of its star or tied to it. Random links are measured in Chromium, on each chapter and ten made-up skies, with each star chosen. More are tried on the model.
- That no figure on the map is hidden, cut off or smaller than usual, and that every control fits. The scripts in test/ set Chromium's own font size to 16, 19 and 24, in eleven windows, for chapter 10 and three made-up skies. That no two stars' lettering meets is also tried on the model, for random skies.
- That the map and the timeline stay put on a phone.
- Dragging, scrolling by touch, undo, playback, a hidden tab, saving, and two tabs on one sky.
- Which chimes ring, and that none starts while the sound is off. One that's ringing dies away by itself.

Nothing checks how the chimes sound. That no line shows through lettering or a note has only been checked by eye, and no real screen reader has been tried.

## Known limits

- Among links that aren't a chapter's known solution, a number on a small map may stand well off its link, or lie where another link crosses it. If the whole map had no clear place, the number would go at its link's middle. The tests go down to a window 320 pixels wide, and haven't met that.
- Notes are placed by the same rule whatever is drawn. On a crowded map or with large lettering, one may stand well off its star, at the end of its line, and any note may cover part of a link. That's likeliest with no links left, when most stars may be marked "spoils". If no clear place were found, it would go above its star and overlap what's there. The tests go down to a map 320 pixels wide, and haven't met that. With the model's large lettering it does happen in chapter 10 on a sideways map under 510 pixels wide, but the page never makes one narrower than 528.
- Distances are placed as notes are. On a small, crowded map, one may stand off its star or nearer another, and then its color and its line say whose it is. It may cover part of a link.
- On a phone, a notice lies over the foot of the window for five seconds, or until it's dismissed, and may cover a control or a star there. So the notice of a replacement can cover Undo, just when that's wanted.
- A phone on its side may be too short to show the whole map at once, with or without the bar that plans a goal.
- All progress is saved as one value. If two tabs save within a few milliseconds, one change may be lost without a word, even if they're on different skies.
- A save that can't be read at all costs every sky. That's one that's cut short, or JSON that names a sky twice. Only outside damage has given either.
- Undo lasts only while a sky stays open. After a reload, or a look at another chapter, even Clear can't be undone.
- With a light high-contrast theme, a star that isn't chosen is a black ring on the night sky, and can't be seen. Its name still shows, and it can be pressed. With a dark one, a solved chapter's mark is only a bolder digit.

## The code

In site/src/, rules/ has no vars or views, and rules/lemmas/ has the parts of its proofs that no caller needs. game.stet, playback.stet, gesture.stet and progress.stet have the state, and views/ draws it. The files between them choose what to draw and say: chart.stet, labels.stet, tags.stet, signals.stet, outlook.stet, wording.stet and narration.stet.

ruler.stet measures the map's lettering, distances and notes, which moves a page test into Chromium. A test of many runs that needs no layout can say `with Ruler = NoRuler {}`, and stay in the simulated browser.

A page test can't set the browser's font size, so the scripts in test/ drive Chromium themselves.

The page uses Stet's look, icons, dialog, toasts, tooltips, shortcuts and extra/undo. It leaves three parts that might fit:

- **extra/data_table.** Who heard whom is a list that grows in the order of its years, and whose lines open to show what was said. It has no columns to sort or filter.
- **extra/zoomable.** The map always fits its frame, and a drag on it draws a link.
- **widgets/tabs.** Greeting and Answer change what the map and the timeline show, and have no panel of their own. They use the look's segmented buttons.
