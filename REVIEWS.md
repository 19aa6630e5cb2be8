# Reviews

## 2027-01-09, of commit 683450a

I found two bugs. In nothing that I tried did the form propose erasing a name that was marked or undecided.

### What I tried

All but the last of these were on the built page, in Chromium.

- 1,080 random steps, compared after each with a model of my own: recording, moving, ruling, removing, answering, marking done, withdrawing, Word up and down, Undo, Redo and reloading. The totals, red and gray letters, refused moves and order of the lists all agreed.
- Odd and huge numbers in Move, double clicks, Ctrl+Z and Escape in its dialog, dates typed by key, and Hebrew, markup and control characters in notes and answers.
- A saved file opened twice, cut short and edited by hand. Two tabs, a frozen tab, and going Back to a tab after another had saved. The report on a phone and with the print styles.
- 5,000 letters in ordinary lines, in one line, with no spaces, and with a word to a line. Only the last was slow, at 4 to 5 seconds for each change in Edit text.
- Deleting and inserting every run of the mezuzah's words, at nine lengths from 1 to 122. No word was followed to the wrong copy.

### Bugs

**1. The name יה isn't spotted after a prefix, and the report proposes erasing it.**

- Input: press New, and enter `סלו לרכב בערבות ביה שמו` (Psalm 68:5). Record a misshapen letter at line 1, letter 1, and rule "Rewrite, in order".
- Right answer: ביה is undecided, and the rewriting is held, as it is when the text has יה there. That's a listed spelling, and README.md called it proved that "every word with a listed spelling is undecided, with any prefixes".
- What it did: Names lists nothing. The report says "no correction would erase a protected name" and "Erase from line 1, letter 1 to the end, which is 19 letters". It has the general caution, and asks only about fitness. ביה in Isaiah 26:4 is missed too.
- The mezuzah's own text has no such word. The exception looks deliberate, since היה is an everyday word, but users weren't told of it. README.md now says so.

**2. A repair is accepted for a step that another tab has changed.** This is minor.

- Input: open the example in two tabs. In the first, press Mark done for fault 5, and fill in the form. In the second, add ` אבג דהו` to the end of the text, and save. Press Enter repair in the first.
- Right answer: it's refused. README.md says so for a step that another tab changes "so that it's no longer the one that was shown". The form still says 15 letters, and the step is now 21.
- What it did: it entered the repair with no warning, and faults 5 and 6 became repaired.

### For the owner to decide

I saw each of these. They look deliberate, or README.md names the gap, but each could hurt a user. They start from the example, unless they give a text.

1. **The record can put a rabbi's answer on letters that he wasn't asked about.** Answer fault 2 with "Set the parchment aside", and move it to line 9, letter 1. The record says that he was asked, of line 9, letters 1–2, "Scraping would take ink from a protected name". No name is there, and nothing says that the fault was moved.
2. **It can lose where a rewriting began.** Mark fault 5 done, and move it to line 22, letter 6, which is the last. The record reads as a rewriting from there that "also repaired" letters 3–4, and no longer mentions line 21, letter 25.
3. **Growing a fault by a letter drops a rabbi's stricter answer.** Answer fault 3 "Rewrite", which is held. Give it its own ruling, "add ink", and move it to cover 2 letters. Adding ink is now proposed, with no question. The record does say that the answer has lapsed.
4. **A fault's own ruling follows it onto a name.** Rule fault 3 "add ink", and move it to line 13, letter 19. Adding ink to the four-letter name is proposed with no question, though the ruling was given for an ordinary word.
5. **Nothing is asked if a finished repair turns out to have erased a name.** Mark fault 5 done, and then protect the last word of line 21. The report doesn't mention that the rewriting went through it.
6. **One click frees the four-letter name.** In a new mezuzah, press Ordinary for the one in line 21, and rule a rewriting from that line's start. The report asks about the word, but proposes the step, and offers Mark done.
7. **A name that isn't spotted is proposed for erasing,** under just the general caution. I saw that with אתשדי, and with לה followed by a backtick. `את"שדי"` and "God's" aren't spotted either.
8. **Scraping on the line right above a name gets no question.** Move fault 2 to line 20, letter 9.
9. **Typed text can shift the places.** With יי for the four-letter name, line 21, letter 12 is a bet, and on the parchment it's a lamed. A pasted {ס}, or a verse number in Hebrew letters, is counted as letters too.
10. **A file that was edited by hand opens with its marks on other letters.** With two words added at the start, fault 5 went from a kaf to a lamed, and nothing said that it had.
11. **Work can be lost.** Of two faults that two tabs recorded at the same moment, one vanished without a word. A reload lost a half-typed answer. Correcting a typing slip in fault 3's word removed the fault, after a warning, so the rabbi's answer to it no longer counted.
