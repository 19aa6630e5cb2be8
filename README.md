# Scribe's Parchment Inspection

This is a form for someone who examines a mezuzah. Its letters have to be written in order, so rewriting one means erasing all that follow, and a divine name may never be erased. You record the faults that you find and the rulings that you follow. The form traces how far each correction would reach, and writes a report with steps for a scribe and questions for a rabbi. It also keeps a record of the rabbi's answers and the scribe's repairs.

The form never says that a parchment may be used. No scribe or rabbi has reviewed it, so read its [limits](#limits) before you rely on it.

## Starting it

It's a web page with no server, written in Stet. Run this command in the project's folder, and open http://127.0.0.1:8080.

    stet run --watch

The page opens on a made-up example, which you can try out freely.

## Inspecting a parchment

These steps inspect a mezuzah that has two misshapen letters.

1. **Enter the text.** Press **New**, type a title under Parchment, and press **Start**. The customary text is already filled in.
2. **Mark the names.** The **Names** tab lists the words that are spelled like divine names, so that you can protect each one or declare it ordinary. For this example, press **Protect the 12 undecided**.
3. **Enter your rulings.** On the **Rulings** tab, set "Misshapen letter" to "Rewrite, in order".
4. **Record the faults.** On the **Faults** tab, type 15 under Line and 4 under Letter, choose "Misshapen letter", and press **Record fault**. Do the same for line 21, letter 25. You can also click a letter or use the arrow keys, and Shift picks several.
5. **Read the report.** Open the **Report** tab, where you can print it or copy it.

The totals are 0 letters to touch up, 15 to rewrite, 230 held for a rabbi, and 245 affected in all. Fault 1 is *held*, which means that its correction would erase a name, and isn't proposed. So the report has these two questions:

> 1. Fault 1 (misshapen letter, line 15, letter 4). Rewriting in order would reach 245 letters and 2 protected names, the first at line 15, letters 25–28. Is there a remedy that erases no name, and if not, what should be done with the parchment?
> 2. In light of this report, and of any work that’s done, may the parchment be used?

Fault 2 comes after the last name, and gets the one step:

> Fault 2: Erase from line 21, letter 25 to the end, which is 15 letters, and write that again in order. Letter 25 is the kaf in “כימי”.

When the rabbi has answered a question, press **Answer** beside it. When the scribe has done a step, press **Mark done** beside that. Your work is kept in the browser, and Ctrl+Z undoes a change.

## What's proved and what's only tested

A proof holds for every input, and a test for those that were tried. [The rules](#the-rules) have the details of each point.

### Proved

- **No protected name or undecided word is ever to be erased,** whatever the rulings, answers and repairs. A word with a listed spelling is undecided until you decide, even if one line break splits it.
- **A name loses its protection only if you agree,** and the letters to warn of are the right ones. Declaring a word ordinary frees no letter outside it.
- **Each fault gets the right remedy and reach,** and its correction is proposed or held as the rules say. No letter or name is counted twice.
- **Faults keep their numbers and their order.** No number is reused, removing or amending a fault leaves the others alone, and a move changes only its place. A repaired fault can move just within its repairs.
- **Places are right.** Lines and letters are numbered in order, and a place leads to the letter with those numbers.
- **Marks stay on their letters** when spaces or line breaks are corrected, and so do entries and undecided words. A change of wording keeps the marks that it can follow, on the same spelling and in the same order, and guards the words that it can't. It puts no entry on other letters.
- **The report asks just the right questions,** and always says that only a rabbi can tell whether the parchment may be used.
- **Its steps do all of the proposed work and no other,** and none begins inside another's rewriting. Each gives its fault, remedy and place. The caution, the note on counting and the words about an extra letter are there when they should be.
- **The word that's chosen for a step to quote** is its first letter's, and there's one just when the rules allow it.
- **An entry is taken just when** its question is open, or its step's fault has no open question, unless another tab has moved the fault.
- **A fault follows the last remedy that applies.** That lapses on a move, and applies again on a move straight back. Your rulings never propose work against a rabbi's last remedy without a question.
- **Setting aside lasts as long as its entry,** and leaves each reach, but no work or question. The report begins with who did it, and when.
- **A repair covers just the right faults,** and keeps their kinds and letters. They then have no reach, step or question, and just the right letters count as repaired.
- **The record has a line for each entry,** with the rabbi's words as typed. A kind and letters that an entry has kept are described in the same words after its fault is moved or changed.
- **Withdraw deletes just one entry.** It needs a confirmation, as does deleting an inspection.
- **Writing out the text** adds and loses no letter.

The proofs about the report cover the text that **Copy as text** gives. No proof rules out a crash or a hang. Those about confirmations, and about fault numbers after Undo, rely on Stet's experimental model of a page, and on a new inspection getting an unused id.

Three things are checked each time, as the page runs: that a change starts from the open inspection, that the only answer on fitness is setting aside, and that a saved inspection's marks are inside its text.

### Only tested

- **The page:** all that it and the printout show, reading what you type, and the exact wording of places and messages.
- **Finding names:** the list of spellings, dividing the text into words, looking them up, spotting a name that's typed in pieces, and refusing an abbreviation. So is the confirmation's list of the words that stay protected.
- **That words are followed at all** through a change of wording. The proof would allow giving up on every one.
- **The rest of the report:** its head, conclusion and list of faults, the details within a question, naming a step's letter, its warnings, and every count that's printed, including those in "Rewriting would reach…".
- **What the report leaves out:** any word of approval, any other word of the text, and any letter that's a listed word. What you type isn't checked for approval, and that includes a rabbi's words and the word that a step quotes.
- **The rest of the record:** that an answer keeps the right question, fault, kind and letters, all else that an entry's line says, and moving a fault back by way of other places.
- **Saving and Undo:** the browser's storage, files, what earlier versions saved, and Undo's history.

## The rules

### The text

- A text can have up to 5,000 letters. It's entered as it should read, so a missing letter is recorded on the letter that should be there, and is included in the counts.
- A place is a line, and a letter's count in that line. Spaces aren't counted, and nor is a line with no letters.
- A hyphen, or any other sign but a quote, is read as a space.
- New and Edit text refuse the word ה or ד, with any prefixes, followed by a geresh or an apostrophe, even if the space after that is missing. The refusal gives the first such line.
- The letters on the page are drawn after a scribe's hand, and aren't a model of correct forms.

### Names

- A name is a whole word, with any prefix.
- A word on the form's list of spellings is *undecided* until you protect it or declare it ordinary. Until then, every rule here treats it as a protected name.
- Such a word may have any prefixes, with two exceptions. The last one before יה can't be ה, since היה, והיה and שהיה are everyday words. And ה, ד and the English spellings are spotted only with none.
- Neighboring words that spell a name between them are undecided too, as are א-להים and a name that a line break splits. If a text is first entered with a space missing, only the four-letter name and the forms of אלהים are spotted inside the longer word.
- Any change that unmarks a name or takes its protection away is confirmed first, even by Undo or Redo. The exception is declaring an undecided word ordinary, or bringing that back by Undo or Redo.
- The confirmation warns of erasing just the letters that would be left unprotected, and all of a name that an edit loses track of. It also says which words stay protected until you decide.

### Faults and rulings

- There are four remedies: leave the fault, add ink, scrape, or rewrite. The form has no rulings of its own.
- A fault gets the rabbi's remedy, or else the ruling that you gave that fault, or else your ruling on its kind.
- Adding ink and scraping are touch-ups, which reach only the fault's letters. A rewriting reaches to the end of the whole text, across both passages.
- Scraping and rewriting both count as erasing. A correction that would erase any of a name is held, even if a rabbi gave it, and any other is proposed. A fault with no ruling gets no step.
- The letters affected are those that some correction reaches. Where corrections overlap, each letter is counted once, under one heading.
- A new fault never gets an earlier one's number, even after Undo. Faults that start on the same letter are listed by number.

### Moving a fault

If a fault was recorded on the wrong letters, open it and press **Move**. The form asks for the line, the letter and how many, starting from the present place, and shows the new word close up. Cancel and Escape change nothing, and nor does confirming the present place.

- The fault keeps its number, kind, note and ruling. Its reach, step and questions, the totals and the lists follow the new place. The text, the names, the entries in the record and the other faults don't change.
- It may grow, shrink, run on into the next line, or share letters with other faults.
- A place that isn't in the text is refused, as when you record a fault. The line and the letter are needed, and a blank count means 1.
- The form warns you if the move will make a rabbi's remedy lapse.
- A repaired fault stays repaired, so it can only be moved within the letters of its repair, or of all its repairs if it has several. A rewriting is taken to reach the end of the text as it now is, even words that you've added since. To move the fault elsewhere, withdraw the repair first.
- It can't be moved at all once the fault whose step repaired it is removed, or a change of wording loses that step's letters, since nothing then says where the work was.

### Correcting the text

**Word up** and **Word down** correct the line breaks, and **Edit text** corrects those, the spaces or the wording. A *mark* is a fault, or your decision about a word.

- Correcting spaces or line breaks leaves every fault, entry and protected name on its letters, and every undecided word undecided. It can turn up a new undecided word, which is a change of protection like any other.
- When the wording changes, marks follow their words. The form compares the old text with the new, and doesn't see your keystrokes. So it follows a repeated word only if a neighbor, or an end of the text, is still beside it, and there's no other copy between the followed words around it.
- A word loses its faults and its protection if its spelling changes, or if it can't be followed. The editor says so before you save, and Undo brings them back.
- If a name can't be followed, every word that's spelled like it is protected or undecided.
- A word that was declared ordinary is undecided again if it can't be followed or a word beside it changes, unless it's protected or no longer there.

### The report

The report never pronounces a parchment fit, and says that only a rabbi can. Its head counts any undecided words, and says that they're treated as protected.

It asks a rabbi about each of these:

- A correction that's held, and a fault with no ruling.
- Adding ink to a name, until that's ruled for that very fault.
- A step that adds ink for a missing letter by the ruling on its kind, since that's writing out of order, unless the fault ends at the text's last letter. On a name, it gets both this question and the one above.
- A step that scrapes the letter right before or after a name, or rewrites from the letter right after one. That goes by the order of writing, even across a line break.
- A remedy that has lapsed, as [Answers](#answers) describes.
- The undecided words, and erasing a word that's spelled like a name but was declared ordinary. These questions are settled in Names, and take no answer.
- Last of all, fitness, which is whether the parchment may be used.

Whenever a step scrapes or rewrites, a caution about unmarked names stands above the steps. It isn't a question for the rabbi.

A scribe counts what's on the parchment, which may differ from the text. So a report that has steps says how places are counted, and each step helps him to find its place:

- It names its first letter, and quotes that letter's word. A letter that isn't Hebrew has no name here, and is quoted. The single characters for two yods and for three are named, and never printed as a step's letter.
- It warns that the count differs on the parchment, and gives the fault's number, for each missing or extra letter that isn't repaired, is on the step's first line, and starts before the step.
- If it scrapes an extra letter, it says to scrape only that one, and to leave the letters at that place.

The report never spells out a word that's listed in Names, as protected, undecided or ordinary, so that a printout needn't be treated as sacred.

- A step doesn't quote a word if any of it is listed, or if it's another copy of a listed word. Nor does it quote a letter that's a listed word by itself. It does quote a longer word that has the same letters within it, as ישראל has אל.
- Notes, and a rabbi's words, are printed as they were typed. The report's fixed sentences don't change if you protect an English word that they happen to use.

### Answers

An answer has the rabbi's name, the date, his words if you like, and his decision, which is one of the four remedies or "Set the parchment aside". The question of fitness takes only that last one, since the form keeps no approval.

- A remedy counts as that fault's own ruling, and the fault's details say whose answer governs it. It's for that one fault, so it doesn't hold up another fault's rewriting, or raise a question about that.
- It closes the questions that were open about the fault, unless the correction is still held, and any that it newly raises are asked. The question about a neighboring name stays closed only while its answer governs, whether that says to scrape or to rewrite.
- It *applies* only while the fault is on the very same letters and has the same kind, and its letters and the letter on each side are protected just as they were when you entered it. Otherwise it has *lapsed*, even if the fault only grew or shrank, until all of that is so again. If a change of wording loses the letters that it was about, it never applies again.
- Of several that apply, the last one entered *governs*, whatever their dates, and the others are overridden.
- If no answer governs a fault, and its ruling differs from the last remedy that a rabbi gave for it, the report asks again, unless the fault is repaired or already has a question. It does so even if your ruling is to leave the fault, or another fault's rewriting takes it in. The question says who answered what, and that this has lapsed, and asks which remedy applies now. It's answered like any other.

Setting the parchment aside never lapses, even if its fault is moved or removed, or the text is changed.

- The report then opens with who set it aside, and when. Nothing is asked, and no work is proposed on any tab. The list of inspections marks it "Set aside".
- Faults can still be recorded, and are listed with their reach. Each that has a reach is labeled "Set aside", and its letters are colored as affected. The only total is the letters affected.

### Repairs and the record

A repair is a step that you've marked done, with the scribe's name and the date. While a fault has an open question, its step is listed but can't be marked. A question about a word doesn't stop it.

- A repair covers its own fault. A rewriting also covers every fault already recorded that starts within it, even one that was repaired before. No repair covers a fault that's recorded later, or one that's later moved onto its letters.
- A rewriting leaves out a hole or tear that has no ruling or is to be left, since that's still in the parchment. That's settled when the step is marked done, by the rabbi's remedy or else your ruling, so a repair that's already entered doesn't change.
- A repaired fault is still listed, as "Repaired", but has no reach, step or question, and adds to no total, whatever you change later.
- It's gray on the parchment and the report's map, except on a letter that also has a fault that isn't repaired. A fault's number has its letter's color. The legend and the map's caption mention gray only while some letter is gray.
- When some faults are repaired and the rest are left, the report says so, and that there may be others.

The record is the report's section "Answers and repairs". It's on the page, in print and in the copied text, unless it's empty, as it is in a new inspection and in the example.

- It lists the entries in the order entered. An entry's date starts out blank, and any date is taken.
- An answer's entry gives the question that it was entered beside, with the fault's kind at the time. It leaves out that question's places and counts, which can go out of date, and the details of a lapsed answer, which has its own entry. It says if the answer has been overridden, or has lapsed and why.
- Each entry gives the kind and the letters that each of its faults had when it was entered, and adds the present kind or place where that differs. Those letters follow changes to the text, as a fault's do, and the entry says if they're lost. Of a fault that was removed, it says only that.
- **Withdraw** deletes one entry, after a confirmation.

### Saving and Undo

- Inspections are kept in the browser, and can be saved to files. Undo, reloading and files cover moves and the record too, and a move is one step of Undo. An inspection from before there was a record opens with an empty one.
- Undo is emptied when you open another inspection, or another tab changes this one. Deleting an inspection is confirmed first.
- An answer or a repair is refused if another tab changes or moves its fault, or changes its step, while you fill it in, so that it's no longer the one that was shown. That includes the kind and the place of a fault that a rewriting also repairs. It doesn't include the length of a rewriting (see the limits).
- Escape asks first if you've changed the Text field of New or Edit text, or typed the rabbi's words in an answer. Cancel closes at once.

## Limits

### Names that it can miss

- **It knows only the names that were marked or spotted,** and its list of spellings is short and unreviewed. It doesn't spot a transliteration, "God's", השם, אדושם, לה", or most names that are first typed with a space missing, as in אתשדי. It spots הוי"ה only because that reads as יה after two prefixes. The report proposes erasing a name that it has missed, under its caution, and a step that starts in one quotes it.
- **An older inspection may hide an abbreviated name,** since the geresh was never saved. It opens with one letter for the name. A bare ה or ד is undecided there, but לה isn't spotted, so type the name out in Edit text.
- **Declaring an undecided word ordinary takes one click,** even for the four-letter name.

### Questions that it doesn't ask

- It doesn't know what lies above or below a letter, so work on the line above or below a name gets no question.
- Nothing is asked if you protect a word after a finished rewriting went through it.
- A fault's own ruling to add ink follows it onto a name, or to another kind, with no question.

### Reading and showing the text

- A short stand-in such as יי is counted as typed, so the later places in its line are short. Only ה׳ and ד׳ are refused, and not if another sign, such as a backtick, is typed for the geresh.
- A section mark, such as {ס}, becomes a letter.
- If the space before an undecided אלהינו is lost and put back, its neighbor stays part of the undecided word.
- English is drawn backward if the text has any Hebrew.
- The browser's own Print spells out the names on any tab but Report.
- The page has only been tried in Chromium, and Stet's pages are experimental.

### Keeping your work

- A reload loses unsaved typing in a half-filled fault, move, answer or repair, in New or in Edit text. Escape doesn't ask if you've typed only New's title, or an entry's name, date or decision.
- The notice that saving has failed comes only once.
- If two tabs save one inspection at the same moment, the later one wins.
- A repair is accepted though another tab has lengthened the text, and so its step, while you filled it in.
- A new inspection that copies the open one's text, names and rulings keeps the examiner's name too.
- A file that was edited by hand isn't noticed. If its text was changed, it opens with its marks on other letters.
- An older repair kept where its step began, but not its faults' kinds, or the letters of those that it also repaired. The record gives the present ones for those, so they change if the fault does.

## The code

Check a change with `stet test` and `stet prove`. In site/src, rules/ has plain functions and their claims, state/ has what the page remembers, and views/ has what it draws. These are the main files in rules/:

| File | What it has |
|-|-|
| inspection.stet and inspection/ | All that an examiner enters, and the ways to change it |
| plan.stet | Each correction's reach, and whether it's proposed. Start here. |
| questions.stet and asking.stet | Which questions are asked, and their words |
| report.stet and landmarks.stet | The report, and how a step helps to find its letter |
| entries.stet and saved_entries.stet | The answers and repairs, and the layout in which they're saved |
| followup.stet and record.stet | What may be added to the record, and its words |

A .tests file is named for the module or the subject that it tests. Shared helpers are in rules/helpers.tests and views/examiner.tests, and rules/sessions.tests generates inspections. The spec functions, and the tests' models and expected wording, look like the code on purpose, so don't merge one with what it checks.

The page uses Stet's look, data table, dialogs, menus, tabs, toasts, tooltips, shortcuts, file button, icons and undo. It leaves out these parts:

- **zoomable**, since its arrow keys and double click would compete with picking letters. The selected word is enlarged instead.
- **panes**, since the parchment is sized by the window's height.
- **diff_view**, since what matters in an edit is what happens to the marks, and not which words changed.
- **combobox**, since the longest list has eleven choices.
- **data_table** for the lists of faults and names beside the parchment, which are controls for picking a place and have no columns. The report's table uses it. The record is a list of sentences, which reads the same as the copied text.
