# Reviews

## 9 January 2027, at 16246ca

I built the page and used it in Chromium. Dates are in 2027 unless they say otherwise.

- About 12,000 generated records, with marks and on days around the deadlines, against a separate model of README.md's rules. The credits, the verdict, the number of requests and the last day to start always agreed, and every plan kept the rules. I didn't check that each plan was the soonest.
- About 9,000 more, with passes that lack their prerequisites, in windows from 320 to 1,151 pixels. None panicked or spilled sideways, and the slowest took about 0.2 seconds.
- By hand: double clicks on the ticks, declining an untick, Erase and Undo, full storage, odd text in the form, data saved by the previous version, and a rollback.

### One bug

**She's told that keeping the course can't fit her stay, and that a summer wouldn't help, when keeping it with a summer does fit.**

- Input: choose Sofia, who is dropping Ethics. Edit her record so that her stay ends on 31 December 2028, and set her day to 27 March.
- Right answer: it's too late to drop, and if she keeps Ethics and studies in Summer 2027, she graduates on 17 December 2028, within her stay. She'd have 62 credits after this term, and 4.5 in the summer with three terms of 18 makes 120.5. The page gives that date itself on 1 March, after "Try it": "The same if you keep it and study in Summer 2027".
- The page: No, as too late, which is right. But its step says of her stay, "It ends on 31 December 2028, and you'd graduate after that even if you keep Ethics." Graduation is 14 May 2029, "The same if you keep it". In place of the summer's tick is "A summer session wouldn't bring graduation any sooner." It says all of this even if she ticked the summer earlier, by "Try it".
- README.md chooses to compare her plans without a summer here, but says that she's told to raise her stay if it's "too short even with the course", and hers isn't. She's steered away from the summer that would let her graduate without an extension.

### For the owner to decide

I saw each of these. They follow README.md or a ticket, but could hurt her.

1. **A drop can look free when it costs a term.** For the same Sofia on 1 March, it's Ask first, for an extension, with "The same if you keep it" and "You'd still graduate in Spring 2029". Keeping Ethics with a summer would graduate her in Fall 2028, with no extension. Dropping it with no replacement wouldn't. Should the page say so?
2. **Her own mark is dated when she ticks it, and can't be dated earlier.** Take a record of her own like Amara's, with first-term difficulty, whose request went on 4 October. If she ticks it on 8 November, her message tells the office "On 8 November 2027, I sent my request", and the answer is expected by 18 November, when it's long overdue. If she first looks on 10 November, it's No, as too late, with nothing to tick. That's the complaint that the ticket opens with.
3. **Ticking a replacement can make her too late, with no hint that unticking it would mend that.** Mei, dropping Algorithms, with illness, on 10 March, has Ask first and 16 days left. Tick Public Speaking, and it's "too late to drop Algorithms", with a last day of 5 March.
4. **A change of term keeps an instructor's consent, and clears her marks without asking.** Say that she's enrolled in Directed Research, and change the year to 2028. The answer takes her as enrolled "as you said", though she said it of another term. And a mistyped year, once saved, loses her marks with no Undo.
5. **After a rollback, Erase leaves her record in the browser.** Tick a request on her own record, with illness. Make any edit in the previous version (6137754), return to this one, and press Erase. Her record and her illness stay under `can-i-drop.replaced`, with no notice. A plain upgrade leaves no such copy.
6. **"Passed" can appear under a request's answer.** Mei, with illness, ticks the extension on 5 March. On 27 March, the timeline's 26 March reads "Answer expected about an extension", "Last day to join a late start", "Passed". She could take that for approved.
7. **A mistaken mark can't be unticked while she's too late,** and her message still says that she sent the request.
8. **Her last day to start can be a day with no verdict.** Mei, dropping World Art, with a stay that ends on 22 March, ticks the extension, and is given until 16 April if she gets it. On 23 March she's told that her record "doesn't add up".
9. **The form refuses 30.00 or 30.50 outside credits,** as a transcript might print them, and says only "This isn't valid." It says the same for 151 credits or the year 27, and never what it would accept.
