# Reviews

## 9 January 2027, at 266efb5

There are three small bugs, all in forms. I found no wrong plan, no altered mark and no panic.

### What I tried

It was all on the built page in Chromium, and not on a real phone.

- 160 drawn families, each through eight steps of measuring everyone, noting coats, removing a cousin,
  Undo and Redo. The saved family, the rows' first heights and every coat's turns agreed with a model
  of my own, which tries every sharing.
- **Measure everyone** with real keys: odd numbers, the limits, half-typed and mistyped days, a refusal
  in a later row, time zones on both sides of the date line, four locales and small screens.
- A second tab while the first was frozen or away, full storage, an unreadable family, and copies that
  were cut short, doubled, nested or opened twice. Edits while the winters play.
- 150 cousins with 100 coats, 60 with up to 200 marks each, and births from 1900 on. No step took 3 s.

### Bugs, worst first

Ivy and Jo are as in the ticket's cases.

1. **For up to a minute after the date changes, heights are saved on the old day.**
   - Input: open the page on 1 March 2027. Move the clock on to 15 March, as when a device wakes with
     the tab still open. Three seconds later, press **Measure everyone**, type 125 for Ivy, and Save.
   - Right: the mark is on 15 March. The ticket says that the day "starts at today".
   - Seen: the form starts at 1 March, with that day's estimates, and stays there though it's left open
     for over a minute. The mark is saved on 1 March with no warning. "Heights" starts at the old day too.
   - It also happens as the clock runs past midnight. Open the page at 23:59:57, and the form at
     00:00:03. It starts at yesterday, and typing the true date gets "The day can’t be in the future."
     I moved the page's clock for both, and didn't put a real device to sleep.
2. **A refusal can be out of sight, so the form seems to do nothing.**
   - Input: eight cousins, on a screen of 390 × 664. Press **Measure everyone**, type 12 in the first
     row, and press Enter.
   - Right: she sees whose height was refused. The ticket asks for that, and for ease on a phone.
   - Seen: the message is below the bottom of the screen, nothing scrolls, and the row still says "To be
     saved". It's the same with five cousins at 320 × 568, one with a long name, and with twelve at
     1280 × 720. Pressing the Save button did leave the message in sight.
3. **With nothing to record, a half-typed day stops Save from closing the form.**
   - Input: press **Measure everyone**, delete just the month from the day, and press Save.
   - Right: it closes. The ticket says so, and README.md adds "whatever the day is".
   - Seen: it stays open, and the browser objects that the date is incomplete. Cancel works.

### For the owner to decide

Each of these follows the rules as they're written, but could hurt.

1. **Should a mistyped year throw away a visit's heights?** Type heights for Ivy and Jo, and make the
   year 2017. The form says that nobody was born by then, but Save closes it as if all were well, and
   the heights are gone. If an elder cousin was born by then, hers is saved in 2017, and the others' rows
   vanish with no message. A cousin's own "Heights" refuses a day before her birth.
2. **Should Measure everyone point out an unlikely height?** 49 for Ivy, meant as inches, is saved as
   49 cm without a word, and no coat fits her. Only "Heights" says "Unusual for the age".
3. **Should a row that's left at its estimate be saved?** It isn't, unless it's ticked. The form says so
   at its top, but Save gives no sign of who was left out. The last session asked this too.
4. **Should "The guesses are right" be able to change the plan?** Ivy alone has a coat of 110–140 cm
   from 2026–27, and is given one of 120–135 cm for 2027–28, which she then wears. Accept the guesses
   for that winter, and both count as new. She goes back to the old one, and never wears the gift.
5. **Should Discard it erase a text that was never offered?** If a second unreadable text turns up, even
   "x", the first can no longer be downloaded, and discarding erases both.
6. **Is the last minute still fine to lose, now that it can be a whole visit?** I killed the browser a
   second after Save, and the new height was gone when it reopened.
7. **Should a birth length steer the estimates for years?** A girl who was born early at 40 cm, with no
   later mark, is put at ≈ 69.8 cm on her second birthday, where the page's typical girl is 85.7 cm. I
   had no published table to check the curve itself against.

One of README.md's limits was milder than it says. A tab from before notes didn't drop them when I
changed its unit. It said that it couldn't save.

### What's called proved

In a scratch copy, `stet prove` still passed with each of these slips, so README.md now says that
those parts are only tested.

- A form's new mark, or its removal of a coat, is accepted and then not made.
- Choosing a unit saves an empty family.
- Removing a cousin or a coat reorders the others, which changes who wins a tie. A test caught that.
- A winter's range of heights is written with its low end a tenth too high.

## 9 January 2027, a second look, at a5094ae

There are five more small bugs, two of them on paper. I found no wrong plan, no altered mark and no
panic. The code hasn't changed since the review above, and I didn't try its three bugs again.

### What I tried

I looked where that review didn't: at the drawings, printing, and the forms for cousins, coats and
heights. It was all on the built page in Chromium 156, with no real phone or printer.

- 80 drawn families, in both units, through all 2,367 of their winters. Each coat was drawn on the
  cousin or in the attic that the list gave, and its ribbon ran through each of its turns. Height tags
  and pencil marks agreed with the ruler.
- **Needs a coat…** 399 times, saved as suggested. That cousin always got a coat.
- 55 runs of 150 random presses, which add, edit and remove cousins, coats, marks and notes, undo, play
  and align by age. The page that was left was the same as a freshly opened one.
- Printing to PDF on Letter and A4, both ways up.
- Double clicks, a held Enter, entering a cousin and her marks by keyboard, long names, a leap-day
  birthday, an 18th birthday on 1 December, blocked storage, and copies that were edited by hand.

### Bugs, worst first

1. **On Letter paper, the growth chart can be left out.**
   - Input: print the example family on US Letter, upright, with the default settings.
   - Right: "How they grow" is printed. README.md says that the drawings fit on paper.
   - Seen: the whole section is missing, heading and all, and the top of page 4 is blank where it would
     be. It's missing with just the first three cousins too, but not with two or four. With half-inch
     margins it's also missing with two. It was always there on A4, and on Letter turned sideways.
2. **On paper, the growth chart doesn't say whose curve is whose.**
   - Input: print the example on A4, with background graphics off, as they are by default.
   - Right: each name in the key has its color, since nothing else labels the curves.
   - Seen: the key is five plain names, with no dots. They come back with background graphics on.
3. **A refusal is out of sight in "Add a cousin" and "Add a coat" too.** This is bug 2 above, in two
   more forms.
   - Input: on a screen of 390 × 664, press **Add a cousin**, type "Ivy", and press Enter.
   - Right: she sees "The birthday is missing."
   - Seen: the message is below the edge of the form and nothing scrolls, so Enter seems to do nothing.
     At 360 × 640 it's the same in **Add a coat**, with only a name typed.
4. **A birth length is on the doorframe years before the birth.**
   - Input: Ivy, and Max, who was born on 1 March 2026 and has a mark of 50 cm on that day. Visit winter
     2019–20.
   - Right: his panel is bare. Every other mark appears only once its day has come.
   - Seen: it has a pencil mark labeled ’26, over the words "Max, not born yet".
5. **A cousin who was born on 29 February has two ages on one day.**
   - Input: she was born on 29 February 2020, and has a mark of 109 cm on 28 February 2025.
   - Right: the page gives one age for that mark.
   - Seen: **Aligned by age** calls that day her fifth birthday, and lists the mark under "Everyone at 5".
     Her "Heights" says that it was "at 4 yr 11 mo".

### For the owner to decide

The inputs are on the example family, on 9 January 2027.

1. **Should removing a cousin ask first?** **Remove** takes Ada and her nine marks at once, and only Undo
   brings them back. Merely choosing inches in a second tab then left neither tab able to undo it.
   **Start afresh** does ask before it replaces your own family.
2. **Should Done point out an unlikely height?** In Ada's "Heights", type 57, meant as inches, and press
   **Done**. It's saved as 57 cm and the form closes, so "Unusual for the age" is never seen. She loses
   this winter's coat. So question 2 above applies to this form as well.
3. **Should today's mark show on this winter's doorframe?** The doorway is drawn on New Year's Day, so a
   height that's taken from 2 January to the end of February gets no pencil mark until the next winter.
4. **Should a copy with a date in the future be refused?** README.md says that there's no mark in the
   future, and names this gap only for notes. A copy with a seven-year-old's 120 cm dated 2036 opens
   without a word, and puts her at ≈ 91.6 cm today. It takes an edit by hand, or a wrong clock.
5. **Are these worth smoothing in "Heights"?** Nothing is lost by any of them.
   - A double click on **Add mark** saves the mark, and then says "The height has to be a number".
   - "That day already has a mark. To correct it, remove it first." stays after that mark is removed.
   - At 390 × 664, the notice that a mark was removed covers most of **Done** for ten seconds.
