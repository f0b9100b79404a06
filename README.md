# A Century to Say Hello

This is a puzzle about being late on purpose, played in a web browser. Each star on the map has a span of years in which someone is there to listen. You draw a few links between the stars, and their greetings crawl along them at the speed of light. A greeting that comes too early is lost, so it often has to go the long way round.

## Start it

The game is written in Stet, and needs that and Node 22.15 or later. Run this in the project's folder, and open http://127.0.0.1:8080.

    stet run --watch

It works by mouse, touch or keyboard. It has only been tried in Chromium, and Stet's pages are still experimental.

## Win a chapter

Press **3** at the top of the page. That chapter gives you two links, and its goal is "Lantern is heard by Nacre". Lantern says hello in the year 0, and Nacre listens from 900 to 1500. A direct link takes 777 years, so the greeting would come too early.

1. Press **Lantern** and then **Halcyon**, or drag from one to the other. The link's number says that it takes 823 years.
2. Link **Halcyon** and **Nacre** in the same way. That takes 346 more.
3. Press **Play the ages**, and watch the years go by.

The goal then says "Heard in 1169, by way of Halcyon." When the ages end, the page says "Just in time." and lists who heard whom.

Press a link's number to remove it. If you're stuck, press the light bulb for a hint. You can also press a goal while you draw, to *plan* it: the stars then get notes that say what becomes of its message. The question mark at the top explains more, and lists the keys.

There are ten chapters, and **New sky** makes up another map, or *sky*, whose address you can send to a friend. The browser remembers your links and what you've solved.

## What's proved and what's only tested

These ten rules must always hold. A *message* is a greeting or an answer.

1. An arrival year is the exact sum of the whole-year delays of the links on the way.
2. A star relays a message once, on its first arrival within the listening span. Earlier arrivals are lost.
3. No answer leaves before the greeting that it answers has arrived.
4. There are never more links than the sky allows.
5. What a plan says is exactly what happens when that link is drawn and the ages are played: each year, each loss and each spoiled goal.
6. Planning by itself never changes the links or saved progress, and never solves a sky.
7. A replacement removes the newest link, adds the one that was drawn, and touches no other.
8. One Undo of a replacement brings back exactly the links that there were, with the same one newest.
9. On the map, no name, span of years, distance or link's number hides another.
10. Asking Hint again and again, and doing what it says, reaches links that win, from any links.

The proofs cover what the game works out, for every sky and every choice of links. That takes in rules 1 to 5, 7 and 10, and a part of rule 6. Rules 8 and 9 are only tested, and so is all that the page does with what's worked out.

### Proved

- **Links.** A link's delay is its length rounded up, is at least a year, and is the same both ways. No sky has too many links, or one twice. Removing a link changes no other. A new link becomes the newest. With none left it replaces the one that was, which is the one that the game chooses to mark, and the rest keep their order. Loading keeps the links that can be drawn, in their order and up to the limit, so a saved list gives the same links back.
- **Messages.** A star hears the first arrival within its span, exactly one delay after a linked star sent or heard it. The order of drawing changes no year. A star that has a message sends it once down each of its links but the one that it came by, and each such trip has the right years and outcome. The route given for a message is one that it really took, though which is left open if two tie.
- **Answers.** A star answers just the greetings that it hears, in that year. An answer gets home later still, and only while the greeter is listening. The list of who heard whom has each hearing once, in the order of the years.
- **Goals.** A goal is met exactly when its greeting is heard, answered or never heard, as it asks. Links win exactly when they meet every goal.
- **Hints.** The link to remove is the newest that isn't in the known solution, and there's none while a link is left. Removing that and drawing the hinted link wins from any links, with no more hints than the sky allows links.
- **Plans.** A plan has the years that the ages would play, and each star's nearest miss. What it forecasts for a new link is what then happens, even if the link replaces another or changes when the answer leaves. A goal is met by a link that's forecast to bring the message that it asks for to the right star in time. A link is said to spoil exactly the goals that it would lose. Setting a plan's goal or message saves nothing.
- **Addresses.** A `sky` or `chapter` value is read as the sky that it names or as none, and never as another. No two skies save their links under one name.
- **Finishing.** Working out the years, the goals, the list, the trips and the links to load always ends, and never crashes. Working out a route always ends too. It isn't proved that routes, plans or drawing a link can never crash.

That a sky can be solved is checked each time that one is made, by playing a known solution that uses every link. It's proved that no sky skips the check, and that the solution wins in any order of drawing.

### Only tested

- **That the proofs say what the rules mean.** The years and the forecasts are compared with a separate, slow program that steps through the years one at a time.
- **The skies.** Some 660 made-up skies and the order of each chapter's stars are recorded. If those tests fail, shared addresses or saved links have been broken. Making up a sky comes to an end, and chapters 2 to 8 have one solution each. A made-up sky may have several, or one with fewer links.
- **What the page does.** This covers reading the address, which link a press or a drag draws, Undo, playing the ages, marking a sky as solved, saving, damaged saves, two tabs at once, the notices and which chimes ring.
- **What the page says.** This covers its words, which stars get a note or a warning, which messages are drawn, that nothing is told before its year, and that the caption names a hint's links.
- **That planning changes no link and solves no sky,** which is the rest of rule 6.
- **Where things go.** Chromium measures the real map in windows from 320 pixels wide, at font sizes from 16 to 24. Many more sets of links are tried without a browser, with boxes larger than most fonts need standing in for the lettering.

Nothing checks how the chimes sound. That no line shows through lettering has only been checked by eye, and no real phone or screen reader has been tried.

## The other rules

These are what the page decides where SPEC.md is silent. The *caption* is the line of text under the map, the *timeline* has a row for each star, and a *notice* is a brief message at the foot of the window. Wherever two stars name a link, they're in the order of the timeline's rows.

### Messages and goals

- A link works both ways, and its length is rounded up to a whole year. A span includes its first year and its last.
- Every star says hello once, in its first year. Relaying and answering take no time.
- Every star that hears a greeting answers it. The answer spreads by the same rules, so it may come home by another route. It counts only if the greeter is still listening, and nobody answers an answer.
- A goal is for a greeting to be heard, to be answered, or never to be heard. A sky is solved when the ages end with every goal met. A solved chapter is marked at the top of the page, and a made-up sky shows "Solved" beside its heading.

### Drawing and replacing links

- The first star that's pressed, or dragged from, is the *chosen* one. A star's name, years, distance and note count as the star, and a drag snaps to them. A drag that ends in empty sky draws nothing.
- While a star is chosen and there's no plan, each other star shows its distance, in its own color.
- With no links left, a new link replaces the newest, and is then the newest itself. That's the one on the map that was drawn last, in whichever tab, even after a reload. A replacement is one change to save, undo or redo.
- While a star is chosen with no links left, the link that would go is dashed, and its number is struck through. A screen reader is told so too.
- After a replacement, a notice says what was done, as in "Linked Halcyon and Nacre, in place of Halcyon and Tern."

### Playing the ages

- The ages end a century after the last listener, even with a message on its way.
- Until they have ended once, no event is told or drawn before its year. After that, the list, the goals and the timeline stay filled in while you look back. Events of one year are told together.
- The map draws boldly the routes that will matter to the goals. Other greetings are small dots, and so are the other answers that will get home. The rest aren't shown.
- Once the ages have begun, pressing a goal or a line of the list *picks* it, to be shown by itself. A line is the same as a goal that asks for its answer, but not as one that asks only to be heard. A picked goal stays picked, and any other line is let go if the timeline goes back and takes it off the list.
- A finger moves the year by tapping the timeline or sliding along it, and not by scrolling the page from it.

### Hints

- Hint names the first missing link of one known solution, and changes no link itself. If the links already win, it says so.
- With no links left, it also names the newest link that isn't in that solution: "One solution links Halcyon and Nacre. First remove the link between Lantern and Tern." The second sentence keeps up as the links change, and goes while a link is left.
- A hint stays until its link is drawn, the links win, or Hint is pressed again.

### Planning

- While drawing, even with no links, pressing a goal plans it, and pressing it again stops. There's one plan at a time, and it always shows the present links. It isn't saved or undone, and each sky opens with none.
- A plan starts on its goal's greeting. A "gets an answer" goal can switch to Answer while the greeting is heard, and returns to Greeting when it stops being heard.
- The map and the timeline draw the message's routes. The sender's note is like "sends 0", and a hearer's like "hears 823". A star where the message is only ever lost shows its nearest miss, the earlier on a tie, as "777, 123 early" or "1329, 829 late".
- If the chosen star has the message, each star that isn't linked to it says what that link would do. That's "has it already" if it has the message by then, whether or not it's still listening. Otherwise it's the year, as "1169, in time", or early or late, and the timeline marks that year.
- If the chosen star lacks the message, the caption says so, and the other stars show their distances. These look like plain notes, and don't have their stars' colors.
- Whichever star is chosen, another is marked "spoils" if linking the two would break a goal that's met now. The caption names those goals while that star is pointed at, focused or snapped to. The link can still be drawn.
- By rule 5, a new link's note and warning allow for the link that it would replace, and for any change to when the answer leaves. The note is "never sent" if the chosen star would then have nothing to pass on.
- The plan is hidden while the ages play, and returns with the drawing. A goal that's picked at that moment becomes the plan, and keeps its message if it was the plan already.

### Where things go on the map

- Links' numbers, distances and notes all stay inside the map, and keep off the stars, their names and years, and each other. Choosing a star moves no number.
- A number lies on its link, near the middle, and away from other links if it can. If there's no room, it takes the nearest clear spot to one side, and a dotted line ties it to the link.
- A distance or a note goes above its star, or else in the nearest clear spot, where a thin line ties it to the star. One that the others would crowd out chooses first.
- No line shows through a star's name, years, distance or note. The cross that marks a lost message moves along its link to stay in sight.

### Small windows and large text

- A window up to 900 pixels wide has one column. A bar above the map changes the planned goal and its message. The timeline stays at one distance from the map, and planning moves neither. The verdict and the goals come next, and then the list. The caption has room for four lines, and scrolls if it needs more.
- In such a window only the latest notice about drawing shows. One that it has displaced never comes back, even if the window is widened.
- At font sizes from 16 to 24 pixels, in a window from 320 wide, the map's figures can be read and every control fits the width. The bars of buttons wrap if they have to, and a short window scrolls, so the map is never under 280 pixels high.
- The map's lettering grows with the browser's font size, from 16 up to a limit. That's a twentieth of the map's width in a window up to 640 pixels wide, where the map is upright, and otherwise 0.028 of it. So a phone 320 wide stays at 16, and one 390 wide stops at 19.5. A link's number stops growing at font size 24, and the timeline's lettering stops before it would run together.

### Addresses and saving

- An address that names a chapter or a sky always gives the same one, and each keeps its own links. Made-up skies rely on Stet's own random generator for that.
- If an address gives `sky`, that alone decides. Otherwise `chapter` does, and with neither, the page opens the first chapter that isn't solved, or else the last. An empty value counts as not given, the first of two values counts, and other parts are ignored.
- An address that names no real sky or chapter shows "Nobody is listening here", with a way back.
- If a saved link or solved mark can't be read, the rest are kept. If the saved text can't be read at all, the game starts afresh.

## Known limits

- On a small or crowded map, or with large lettering, a number, a distance or a note may stand well off its link or its star. It may be nearer another, or cover part of a link, and its line then says whose it is. That's likeliest in a plan with no links left, when most stars may be marked "spoils".
- If the whole map had no clear spot, a number would go at its link's middle, and a distance or a note above its star, over whatever is there. That hasn't been seen in Chromium, down to a window 320 pixels wide. A wider font could bring it about: with the tests' larger boxes, a few sets of links in chapter 10 leave no room for a note on a phone under 330 wide.
- On a phone, a notice lies over the foot of the window for five seconds, or until it's dismissed, and may cover a control or a star there. So the notice of a replacement can cover Undo, just when that's wanted.
- A phone on its side may be too short to show the whole map at once, with or without the bar that plans a goal.
- All progress is saved as one value. If two tabs save within a few milliseconds, one change may be lost without a word, even if they're on different skies.
- A save that can't be read at all costs every sky. That's one that's cut short, or JSON that names a sky twice. Only outside damage has given either.
- Undo lasts only while a sky stays open. After a reload, or a look at another chapter, even Clear can't be undone.
- With a light high-contrast theme, a star that isn't chosen is a black ring on the night sky, and can't be seen. Its name still shows, and it can be pressed. With a dark one, a solved chapter's mark is only a bolder digit.

## The code

    stet test            # runs the tests, some of them in Chromium
    stet test --scripts  # also runs test/, which sets font sizes and reads colors
    stet prove           # proves the claims
    stet release         # writes the site to site/dist

| In site/src/ | What's there |
|-|-|
| rules/ | The game itself, with no page. Most of the claims are here. The other proved ones are in place.stet and planner.stet. |
| game.stet | The state of one sky. It joins editor.stet (the links and Undo), playback.stet (the clock), hinter.stet, planner.stet and storyteller.stet. |
| place, progress, gesture, screen | Which sky is open, what's saved, what the pointer does, and how wide the window is. |
| tags, outlook, signals, narration, wording | What to show and say. A *tag* is a star's distance, or its note and warning. |
| layout/ | Where things go on the map. A `Point` is in the chart's units, and a `Pixel` is on the screen. |
| views/ | The markup and its styles. |

A file's tests are beside it. Those of a whole activity are named for it, as hinting.tests and planning.tests are. Shared helpers are in player.tests (working the page), views/boxes.tests (measuring it), sizes.tests and rules/samples.tests (skies and links to try).

Measuring the map moves a page test into Chromium. A test of many runs that needs no layout can say `with Ruler = NoRuler {}`, and stay in the quicker simulated browser.

The page uses Stet's look, icons, dialog, toasts, tooltips, shortcuts and extra/undo. It leaves three parts that might fit:

- **extra/data_table.** Who heard whom is a list that grows in the order of its years, and whose lines open to show what was said. It has no columns to sort or filter.
- **extra/zoomable.** The map always fits its frame, and a drag on it draws a link.
- **widgets/tabs.** Greeting and Answer change what the map and the timeline show, and have no panel of their own. They use the look's segmented buttons.
