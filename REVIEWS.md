# Reviews

## 9 January 2027, at 16246ca

I built the page and used it in Chromium. Dates are in 2027 unless they say otherwise.

- About 12,000 generated records, with marks and on days around the deadlines, against a separate model of README.md's rules. The credits, the verdict, the number of requests and the last day to start always agreed, and every plan kept the rules. I didn't check that each plan was the soonest.
- About 9,000 more, with passes that lack their prerequisites, in windows from 320 to 1,151 pixels. None panicked or spilled sideways, and the slowest took about 0.2 seconds.
- By hand: double clicks on the ticks, declining an untick, Erase and Undo, full storage, odd text in the form, data saved by the previous version, and a rollback.

### One bug

**She's told that keeping the course can't fit her stay, and that a summer wouldn't help, when keeping it with a summer does fit.**

- Input: choose Sofia, who is dropping Ethics. Edit her record so that her stay ends on 31 December 2028, and set her day to 27 March.
- Right answer: it's too late to drop, and if she keeps Ethics and studies in Summer 2027, she graduates on 17 December 2028, within her stay. She'd have 62 credits after this term, and 4.5 in the summer with three terms of 18 makes 120.5. The page gives that date itself on 1 March, after "Try it": "The same if you keep it and study in Summer 2027".
- The page: No, as too late, which is right. But its step says of her stay, "It ends on 31 December 2028, and you'd graduate after that even if you keep Ethics." Graduation is 14 May 2029, "The same if you keep it". In place of the summer's tick is "A summer session wouldn't bring graduation any sooner." It says all of this even if she ticked the summer earlier, by "Try it".
- README.md chooses to compare her plans without a summer here, but says that she's told to raise her stay if it's "too short even with the course", and hers isn't. She's steered away from the summer that would let her graduate without an extension.

### For the owner to decide

I saw each of these. They follow README.md or a ticket, but could hurt her.

1. **A drop can look free when it costs a term.** For the same Sofia on 1 March, it's Ask first, for an extension, with "The same if you keep it" and "You'd still graduate in Spring 2029". Keeping Ethics with a summer would graduate her in Fall 2028, with no extension. Dropping it with no replacement wouldn't. Should the page say so?
2. **Her own mark is dated when she ticks it, and can't be dated earlier.** Take a record of her own like Amara's, with first-term difficulty, whose request went on 4 October. If she ticks it on 8 November, her message tells the office "On 8 November 2027, I sent my request", and the answer is expected by 18 November, when it's long overdue. If she first looks on 10 November, it's No, as too late, with nothing to tick. That's the complaint that the ticket opens with.
3. **Ticking a replacement can make her too late, with no hint that unticking it would mend that.** Mei, dropping Algorithms, with illness, on 10 March, has Ask first and 16 days left. Tick Public Speaking, and it's "too late to drop Algorithms", with a last day of 5 March.
4. **A change of term keeps an instructor's consent, and clears her marks without asking.** Say that she's enrolled in Directed Research, and change the year to 2028. The answer takes her as enrolled "as you said", though she said it of another term. And a mistyped year, once saved, loses her marks with no Undo.
5. **After a rollback, Erase leaves her record in the browser.** Tick a request on her own record, with illness. Make any edit in the previous version (6137754), return to this one, and press Erase. Her record and her illness stay under `can-i-drop.replaced`, with no notice. A plain upgrade leaves no such copy.
6. **"Passed" can appear under a request's answer.** Mei, with illness, ticks the extension on 5 March. On 27 March, the timeline's 26 March reads "Answer expected about an extension", "Last day to join a late start", "Passed". She could take that for approved.
7. **A mistaken mark can't be unticked while she's too late,** and her message still says that she sent the request.
8. **Her last day to start can be a day with no verdict.** Mei, dropping World Art, with a stay that ends on 22 March, ticks the extension, and is given until 16 April if she gets it. On 23 March she's told that her record "doesn't add up".
9. **The form refuses 30.00 or 30.50 outside credits,** as a transcript might print them, and says only "This isn't valid." It says the same for 151 credits or the year 27, and never what it would accept.

## 9 January 2027, a second look, at cc14c80

The code hasn't changed since the review above, so its findings stand. I looked where it didn't, in Chromium. Dates are in 2027 unless they say otherwise.

- About 37,000 generated records, with no replacements, against a separate search for the soonest plan. Graduation with the course and without it, and whether a summer helps, always agreed with README.md's rules. Every delay was listed, and no two cards on the map shared a place.
- About 1,100 random clicks and edits, comparing the page after each with a fresh load of what it had saved. They never differed.
- By hand: a printout as a PDF, from dark mode; six locales and time zones; blocked storage; a frozen tab; Erase in one tab, with the form open in another, and before Back; double clicks that move the steps; a held Enter; sorting and searching the catalog; and typing into the date fields and the course searches, a key at a time.

### Two small bugs

I found no wrong verdict, total or plan for the record and day that the answer names.

**1. A space after a course's name makes the page say that the course isn't open to her.**

- Input: choose Noor, and type "Psychology " in "Add a course", with the space. A phone's keyboard usually adds one after a suggested word.
- Right answer: PSYC 101 Psychology, which runs in spring, has no prerequisites and fits her term. It's offered once the space is deleted, and the catalog's search finds it with the space.
- The page: "No such course is open to you this term. Check your record's passed courses." That's false, and sends her to change a record that's right. "PSYC101", with no space, gets the same words.
- In her record, "Other catalog courses that you've passed" says "No matches" for the same text. Enter then saves and closes the form without the pass.

**2. A date that's unfinished, or doesn't exist, moves her day to one that she never chose.**

- Input: choose Sofia, and set her day to 20 April, which is too late to drop Ethics. Press "Change", and type 04312027 into the field, which has the month first.
- Right answer: her day stays 20 April, and the answer stays No. There's no 31 April, and README.md says that "a blank or unfinished date changes nothing".
- The page: "Yes, you can drop Ethics", with 13 days left, for 3 April. The answer names that day, but nothing says that her date was refused. The field becomes 3 April when she leaves it, and a reload keeps that. Her own record's day moves in the same way.

### For the owner to decide

I saw each of these. They follow README.md, but could hurt her.

1. **An example that she edits into her own record is still answered for 1 March.** The page opens on Mei, whose "Edit record" opens a form headed "Your record". Save a change there on 20 April, and drop World Art: it's Yes, "with 46 days left", four days after the last day to drop. The answer names 1 March, but nothing says that only You follows the clock.
2. **Following a No's steps can make her too late.** Mei, as she comes, on 10 March, is told to add a replacement, and to ask for an extension by 26 March. Tick the extension as sent, and add Public Speaking: it's too late, with a last day of 5 March. The two steps can't both be met that day without a summer, which they don't mention. Her message doesn't ask for that extension, either. This is item 3 above, but here the page gives the advice.
3. **She's told that she's too late when a summer would still let her ask.** Mei, with illness, on 24 April, has "It's too late to drop Algorithms" and "No late-start course or summer session gives a yes in time". Tick Summer 2027, and it's Ask first, with 6 days left and no extension. The sentence is true only because Ask first isn't a Yes. Should the page suggest a way to Ask first?
4. **"First term" stays ticked through a change of term.** Take a record of her own like Amara's, with first-term difficulty. Move it to Spring 2028, mark her three courses in person as passed, and list General Chemistry II, Calculus II and Cell Biology. Dropping Calculus II is Ask first, on first-term grounds, in her second term. The tick is in the form, but the answer doesn't say that it rests on it.
