# Reviews

## 2027-01-09, of commit 683450a

I found two bugs. In nothing that I tried did the form propose erasing a name that was marked or undecided.

### What I tried

All but the last of these were on the built page, in Chromium.

- 1,080 random steps, compared after each with a model of my own: recording, moving, ruling, removing, answering, marking done, withdrawing, Word up and down, Undo, Redo and reloading. The totals, red and gray letters, refused moves and order of the lists all agreed.
- Odd and huge numbers in Move, double clicks, Ctrl+Z and Escape in its dialog, dates typed by key, and Hebrew, markup and control characters in notes and answers.
- A saved file opened twice, cut short and edited by hand. Two tabs, a frozen tab, and going Back to a tab after another had saved. The report on a phone and with the print styles.
- 5,000 letters in ordinary lines, in one line, with no spaces, and with a word to a line. Only the last was slow, at 4 to 5 seconds for each change in Edit text.
- Deleting and inserting every run of the mezuzah's words, at nine lengths from 1 to 122. No word was followed to the wrong copy.

### Bugs

**1. The name יה isn't spotted after a prefix, and the report proposes erasing it.**

- Input: press New, and enter `סלו לרכב בערבות ביה שמו` (Psalm 68:5). Record a misshapen letter at line 1, letter 1, and rule "Rewrite, in order".
- Right answer: ביה is undecided, and the rewriting is held, as it is when the text has יה there. That's a listed spelling, and README.md called it proved that "every word with a listed spelling is undecided, with any prefixes".
- What it did: Names lists nothing. The report says "no correction would erase a protected name" and "Erase from line 1, letter 1 to the end, which is 19 letters". It has the general caution, and asks only about fitness. ביה in Isaiah 26:4 is missed too.
- The mezuzah's own text has no such word. The exception looks deliberate, since היה is an everyday word, but users weren't told of it. README.md now says so.

**2. A repair is accepted for a step that another tab has changed.** This is minor.

- Input: open the example in two tabs. In the first, press Mark done for fault 5, and fill in the form. In the second, add ` אבג דהו` to the end of the text, and save. Press Enter repair in the first.
- Right answer: it's refused. README.md says so for a step that another tab changes "so that it's no longer the one that was shown". The form still says 15 letters, and the step is now 21.
- What it did: it entered the repair with no warning, and faults 5 and 6 became repaired.

### For the owner to decide

I saw each of these. They look deliberate, or README.md names the gap, but each could hurt a user. They start from the example, unless they give a text.

1. **The record can put a rabbi's answer on letters that he wasn't asked about.** Answer fault 2 with "Set the parchment aside", and move it to line 9, letter 1. The record says that he was asked, of line 9, letters 1–2, "Scraping would take ink from a protected name". No name is there, and nothing says that the fault was moved.
2. **It can lose where a rewriting began.** Mark fault 5 done, and move it to line 22, letter 6, which is the last. The record reads as a rewriting from there that "also repaired" letters 3–4, and no longer mentions line 21, letter 25.
3. **Growing a fault by a letter drops a rabbi's stricter answer.** Answer fault 3 "Rewrite", which is held. Give it its own ruling, "add ink", and move it to cover 2 letters. Adding ink is now proposed, with no question. The record does say that the answer has lapsed.
4. **A fault's own ruling follows it onto a name.** Rule fault 3 "add ink", and move it to line 13, letter 19. Adding ink to the four-letter name is proposed with no question, though the ruling was given for an ordinary word.
5. **Nothing is asked if a finished repair turns out to have erased a name.** Mark fault 5 done, and then protect the last word of line 21. The report doesn't mention that the rewriting went through it.
6. **One click frees the four-letter name.** In a new mezuzah, press Ordinary for the one in line 21, and rule a rewriting from that line's start. The report asks about the word, but proposes the step, and offers Mark done.
7. **A name that isn't spotted is proposed for erasing,** under just the general caution. I saw that with אתשדי, and with לה followed by a backtick. `את"שדי"` and "God's" aren't spotted either.
8. **Scraping on the line right above a name gets no question.** Move fault 2 to line 20, letter 9.
9. **Typed text can shift the places.** With יי for the four-letter name, line 21, letter 12 is a bet, and on the parchment it's a lamed. A pasted {ס}, or a verse number in Hebrew letters, is counted as letters too.
10. **A file that was edited by hand opens with its marks on other letters.** With two words added at the start, fault 5 went from a kaf to a lamed, and nothing said that it had.
11. **Work can be lost.** Of two faults that two tabs recorded at the same moment, one vanished without a word. A reload lost a half-typed answer. Correcting a typing slip in fault 3's word removed the fault, after a warning, so the rabbi's answer to it no longer counted.

## 2027-01-09, a second review, of commit 679c425

The code hasn't changed since the review above, so I looked where that didn't, and didn't try its two bugs again. I found one minor bug. The first gap below matters more.

### What I tried

All of it was on the built page, in Chromium.

- 1,260 random steps on texts that were thick with names: protecting, declaring ordinary, changing spaces and words, accepting or declining each confirmation, Undo, Redo and reloading. No marked or undecided name was ever to be erased, and no change of spacing moved a fault or freed a name.
- Swapping every two lines of the mezuzah, and every two neighboring words in a line, with a fault on each word. In 7 of the 380 edits, a fault went to the other copy of its word. Each time both lines had that word, and README.md's rule allows it.
- Printing to A4 and A5 sheets, and from dark mode. Sorting the table. Up to 600 faults, and large edits of a text that's the mezuzah seven times over. Those were all quick.
- Inspections that two older versions had saved in the browser, a killed browser, storage that's full or blocked, and deleting in another tab.
- Ctrl+Z after a button has gone, and on a Hebrew keyboard. Where a double click's second click lands, at six sizes of window. Another time zone, odd years, and names made of blanks.

### Bugs

**1. English is drawn backward if the text has any Hebrew.** This is minor.

- Input: press New, and enter `Hear O Israel`, with `יהוה is our God` on a second line.
- Right answer: the English words can be read. README.md says that New takes any text, and the form spots English spellings.
- What it did: the parchment shows "raeH", "learsI" and "doG". Both names were still spotted.

### For the owner to decide

I saw each of these. They look deliberate, or README.md names the gap, but each could hurt a user. They start from the example, unless they say otherwise.

1. **After a missing or an extra letter, a step's place can be a name on the real parchment.** Places count the text as it should read, without spaces. The report never says so, and a step doesn't name its letter, so a scribe who has only the report will count what's in front of him. Both of these start from a new mezuzah, with all 12 words protected.
   - Record that the first word of line 21 is missing (letters 1–3), and stray ink at letter 5, which is a shin. Rule stray ink "scrape". The report says "Scrape at line 21, letter 5", and has no question about that fault. On that parchment, the fifth letter is the first of the four-letter name.
   - Record an extra letter at line 21, letters 2–3, and rule a rewriting from letter 12. The report says "Erase from line 21, letter 12", which on that parchment is the name's last letter. Here it does ask about the name beside it.
2. **The step for an extra letter names the good letters.** The form says to select those on both sides of it. Ruled "scrape", the one above gets "Scrape at line 21, letters 2–3", and the step doesn't say that it means the letter between them.
3. **A rewriting closes the question about a hole.** Record a hole at line 22, letter 1, with no ruling, and mark fault 5 done. The hole is "Repaired", and no rabbi is asked about it, though it's still in the parchment. The form for the repair gives only its number.
4. **Changing a fault's kind gives no warning, and can take away a safeguard.**
   - Answer fault 3 "Rewrite", which is held, and change it to "Cracked ink". Adding ink is proposed, with no question. Move warns that an answer will lapse, but this doesn't. The record does say so.
   - Rule fault 1 itself "add ink", and change it to "Missing letter". Writing out of order isn't asked about.
   - Mark fault 1 done, and change it to "Missing letter". The record now says that the scribe repaired a missing letter by adding ink.
5. **Printing from the Faults tab spells out every name.** The browser's own Print gives the whole parchment there, so the sheet can't be thrown away. The names lose their gold, too, unless backgrounds are printed.
6. **Some usual stand-ins aren't spotted.** In `אשר נשבע השם לאבתיכם`, Names lists nothing. Nor does it with `הוי"ה`, `אדושם` or `לה"` for the name.
7. **A repair can be put on words that the scribe was never told to rewrite.** Mark fault 5 done, add ` אבג דהו` to the end, and move fault 6 to line 22, letter 10. The record says that the rewriting repaired it there.
8. **The notice that saving has failed comes only once.** I made the browser's storage refuse every write, and dismissed the notice. The next fault that I recorded brought no other. The page does ask before it's closed.
9. **A copy names the earlier examiner.** "Keep the open inspection's text, names and rulings" also keeps the Examiner field, which heads the new report.
