# Scribe's Parchment Inspection

A form for the examiner of a mezuzah. Its letters have to be written in order, so rewriting one means erasing all that follow, and a divine name may never be erased. The form locates faults, traces how far each correction would reach, and writes a report with questions for a rabbi. It keeps a record of his answers, and of the scribe's repairs.

It's a web page with no server, written in Stet, whose pages are experimental. It has only been tried in Chromium, and no scribe or rabbi has reviewed it.

    stet run --watch    # serves it at http://127.0.0.1:8080
    stet prove
    stet test

## Limits

- **It knows only the names that were marked or spotted.** It doesn't spot a transliteration, "God's", יה right after the prefix ה (since היה, והיה and שהיה are everyday words), or most names that are first typed with a space missing, as in אתשדי. The report proposes erasing such a name, under a caution to check first, and a step that starts in it quotes it.
- **A short stand-in such as יי is counted as typed,** so the later places in its line are short. Only ה׳ and ד׳ are refused, and not if another sign, such as a backtick, is typed for the geresh.
- **An older inspection may hide an abbreviated name,** since the geresh was never saved. It opens with one letter for the name. A bare ה or ד is undecided there, but לה isn't spotted, so type the name out in Edit text.
- **It doesn't know what lies above or below a letter,** so work on the line above or below a name gets no question.
- **Declaring an undecided word ordinary takes one click,** even for the four-letter name. The report does ask if the word is then to be erased.
- **A file that was edited by hand isn't noticed.** If its text was changed, it opens with its marks on other letters.
- **A fault is removed if an edit changes its word,** or leaves it unclear which copy is meant. The editor warns first, and Undo brings it back.
- **An older repair didn't keep its faults' kinds,** or the letters of those that it also repaired. The record gives the present ones for those, so they change if the fault does. It does know where the step itself began.
- **A reload loses unsaved typing,** in a half-filled fault, move, answer or repair, in New or in Edit text. Escape doesn't ask if only New's title was typed, or an entry's name, date or decision.
- **The list of spellings is short,** and nobody has reviewed it.

## Using it

The page opens on a made-up example. **New** starts your own, from the customary text or from any text of up to 5,000 letters.

1. **Names.** Mark the protected names. A word that's spelled like one counts as protected until you decide.
2. **Rulings.** Say what's done about each kind of fault: leave it, add ink, scrape, or rewrite. The form has no rulings of its own, and a single fault can be given a different one.
3. **Faults.** Pick a letter, or type its line and its count in the line, and record what's wrong. The arrow keys move, and Shift picks several. **Word up**, **Word down** and **Edit text** correct the line breaks. **Move**, in a fault's details, puts it on other letters.
4. **Report.** Print it or copy it. Press **Answer** beside a question when the rabbi has answered it, and **Mark done** beside a step when the scribe has done it.

Inspections are kept in the browser, and can be saved to files. Ctrl+Z undoes a change.

## Finding a step's place

Places count the text as it should read, without spaces, and the report says so if it has any steps. A scribe counts what's on the parchment, so each step helps him to check.

- It names its first letter, and quotes that letter's word, unless any of the word is listed in Names, as protected, undecided or ordinary.
- It warns that the count differs on the parchment, and gives the fault's number, for each missing or extra letter that isn't repaired, is on the step's first line, and starts before the step.
- If it scrapes an extra letter, it says to scrape only that one, and to leave the letters at that place.

## Moving a fault

If a fault was recorded on the wrong letters, open it and press **Move**. The form asks for the line, the letter and how many, starting from the present place, and shows the new word close up. Cancel and Escape change nothing.

- The fault keeps its number, kind, note and the ruling that you gave it. Its reach, step and questions, the totals and the lists follow the new place. The text, the names and the other faults don't change.
- It may grow, shrink, run on into the next line, or share letters with other faults. Faults that start on the same letter are listed by number.
- A place that isn't in the text is refused, as when you record a fault. The line and the letter are needed, and a blank count means 1.
- A move is one step of Undo, and is kept on reloading and in saved files. Confirming the place that it already has changes nothing.
- **A rabbi's remedy lapses,** since he was asked about other letters, even if the fault only grew or shrank. It applies again if the fault is moved back. Setting aside never lapses.
- **A repaired fault stays repaired,** so it can only be moved within the letters that the scribe touched up or rewrote. To move it elsewhere, withdraw the repair first. A fault that's moved onto repaired letters doesn't become repaired.

## Answers and repairs

**An answer** has the rabbi's name, the date, his words if you like, and his decision: one of the four remedies, or "Set the parchment aside". The question of fitness takes only that last one, since the form keeps no approval. Questions about words are settled in Names.

- A remedy counts as that fault's own ruling, ahead of any that you entered. The fault's details say whose answer governs it.
- It closes the questions that were open about the fault, and any that it newly raises are asked. A remedy that would erase a name is still held, and keeps its question.
- It applies only while the fault is on the same letters and has the same kind, and its letters and the letter on each side are protected just as they were when you entered it. Undecided counts as protected. Otherwise it has lapsed, and doesn't govern until that's so again.
- Of several that apply, the last one entered governs, and the others are overridden.
- If no answer governs a fault, and its ruling differs from the last remedy that a rabbi gave for it, the report asks about it again, unless it's repaired or already has a question. The question says who answered what, and that this has lapsed, and asks which remedy applies now. It's answered like any other. Meanwhile the step stays listed, but can't be marked done.

**Setting aside** never lapses, even if its fault is removed. The report then opens with who set the parchment aside, and when. It asks nothing, and still says that only a rabbi can tell whether the parchment may be used. No work is proposed on any tab. Faults can still be recorded, and are listed with their reach, but the only total is the letters affected. The list of inspections marks it "Set aside".

**A repair** is a proposed step that you've marked done, with the scribe's name and the date. A step can't be marked while its fault has an open question.

- The fault is then "Repaired". A rewriting also repairs every fault already recorded that starts within it, except a hole or tear that has no ruling or is to be left, since that's still in the parchment. No repair covers a fault that's recorded after it, even on the same letters.
- A repaired fault is still listed, but has no reach, step or question, and adds to no total, whatever you change later. It's drawn in gray on the parchment and the report's map, except on a letter that also has a fault that isn't repaired.
- When some faults are repaired and the rest are left, the report says so, and that there may be others. Fitness is still the last question.

**The record** is the report's section "Answers and repairs", on the page, in print and in the copied text, unless it's empty. It lists the entries in the order entered, and says if an answer has lapsed or been overridden. Each entry gives the kind and the letters that each of its faults had when it was entered, and adds the present kind or place where that differs. Those letters follow changes to the text, as a fault's do, and the entry says if they're lost. Of a fault that was removed, it says only that. **Withdraw** deletes one entry, after a confirmation. Undo, reloading and saved files all cover the record. Older inspections open with an empty one, and so do New and the example.

## The rules that it keeps

An undecided word counts as a protected name here. A **mark** is a fault, or your decision about a word.

Three things are only tested, whatever the rule: reading what you type, the exact wording of places and messages, and all that the page and the printout show. The proofs about the report cover the text that **Copy as text** gives.

| Rule | What's proved | What else is only tested |
|-|-|-|
| It never proposes erasing a protected name. | No proposed scraping or rewriting touches a letter of one, whatever the rulings, answers and repairs. Such a correction is held and gets a question, unless the parchment is set aside. | |
| It proposes no erasing without a caution about unmarked names. | The caution stands right above the steps whenever one of them scrapes or rewrites, and not otherwise. | |
| A name that's abbreviated with a geresh is refused. | Nothing. | All of it. |
| A word that's spelled like a name is protected until you decide. | A word on the form's list of spellings is undecided until you protect it or declare it ordinary, even if one line break splits it. Correcting spaces and line breaks never ends that. It may have any prefixes, except that the last one before יה can't be ה, and that ה, ד and the English spellings are spotted only with none. | The list itself, which is short. Dividing the text into words, and looking them up. Spotting a name that's typed in pieces, as א-להים is. |
| A name loses its protection only if you agree. | Any change that takes protection away is confirmed first, even by Undo or Redo. The letters to warn of are just those that would be left unprotected, and all of a name that an edit loses track of. The exception is declaring an undecided word ordinary, or bringing that back by Undo or Redo. That needs no confirmation, and frees no letter outside the word. | The confirmation's list of the words that stay protected. |
| It follows the answers and your rulings. | A fault that isn't repaired gets the rabbi's remedy, or else its own ruling, or else its kind's. A touch-up reaches its own letters, and a rewriting reaches to the end. Each name in reach is listed once. Unless the parchment is set aside, a correction that erases no name is proposed, and a fault with no ruling gets a question and no step. | The counts in "Rewriting would reach…", for a selected letter or a fault with no ruling. |
| A rabbi's remedy counts only for the fault that he was asked about. | An answer can be entered just when its question is open. A fault follows the last remedy that was given for it on the same letters, with the same kind, and the same protection on and beside it. So a remedy lapses when the fault is moved, and applies again when it's moved straight back. Editing the text never puts it on other letters. | That an answer is stored with the right question and fault. Moving back by way of other places. |
| Your rulings never propose work against a rabbi's last remedy for a fault without a question. | If no answer governs a fault, and your ruling proposes a correction for it that isn't the last remedy that he gave, the report has a question about that fault, whatever made his remedy lapse. | That the question says who answered what. |
| A parchment that's set aside has no questions and no work. | It's set aside for just as long as that answer is in the record, whatever becomes of the faults or the text. Nothing is then proposed, held or asked, and each correction keeps its reach. The report begins with who set it aside, and when. | |
| A repair covers just the faults that it mended. | A step can be marked done just when its fault has no open question. That repairs the fault, and for a rewriting, those that start within it, except a hole that has no ruling or is to be left. No other fault is repaired, nor any that's recorded later. A repaired fault has no reach, step or question. A letter counts as repaired just when it has faults and all of them are repaired. | |
| A repaired fault stays where the scribe worked. | It can be moved just within the letters of its repair, or of all its repairs if it has several. A rewriting is taken to reach the end of the text as it now is, even words that you've added since. | |
| Moving a fault changes only its place. | It goes to the letters given, with its number, kind, note and ruling. The text, the names, the entries in the record and the other faults don't change. Moving it to where it is changes nothing. Faults that start on the same letter are in order of number. | Undoing a move, and the order in the report's table. |
| The record keeps what was entered. | The report has a line for each entry, with the rabbi's words as typed. Withdraw deletes just one entry, after a confirmation. | The rest of each line: who, when, the question, the decision, and whether it still applies. |
| Moving or changing a fault never changes what the record says was asked or done. | A repair keeps the kind and the letters of just the faults that it repairs. A kind and letters that an entry has kept are described in the same words after the fault is moved or given another kind. | That an answer keeps the right ones. Putting those words into the entry's line, and the present kind and place that it adds. An older repair is an exception (see Limits). |
| The report gives the right steps and questions. | Its steps do all of the proposed work and no other, and none begins inside another's rewriting. Each gives its fault, remedy and place. It asks just the questions that the rules call for. | The rest of the report: its head, its conclusion, its list of faults, the details within a question, and every count that it prints. |
| A step lets the scribe find its letter. | If there are steps, the report says how places are counted. A step that scrapes an extra letter says to leave the others. | Naming the letter, and warning of just the right faults. |
| The report's own wording never spells out a word that's listed in Names. | The word that's chosen for a step to quote is its first letter's, and there's one just when no listed word shares a letter with it or is spelled the same. | That the report prints no other word of the text, and quotes no letter that's a listed word. |
| It never pronounces a parchment fit. | The report always says that only a rabbi can tell. Its last question is whether the parchment may be used, unless it's set aside. | That the report has no word of approval. What you type isn't checked, and that includes a rabbi's words and the word that a step quotes. |
| Faults, answers and repairs stay on their letters when line breaks are corrected. | A text with the same letters changes no fault, no entry in the record and no protected name. Word up, Word down and retyped line breaks keep the letters. | |
| Marks follow their words when you change the wording. | If the form can follow a mark's words (see below), it keeps the mark, on the same spelling and in the same order. If it can't follow a name, every word that's spelled like it is protected or undecided. A word that stops being ordinary is undecided again, unless it's protected or no longer there. | That words are followed at all. The proof would allow giving up on every one. |
| Overlapping corrections count each letter once. | The total is the number of letters that some correction reaches, and each is counted under one heading. | |
| A saved inspection reads back the same. | Only that writing out the text adds and loses no letter. | Saving and opening as a whole, in the browser and in files. |

It's also proved that:

- Removing or amending a fault leaves the others alone.
- A new fault never gets an earlier one's number, even after Undo.
- Lines and letters are numbered in order, and a line and letter lead to the letter with those numbers.
- An inspection is only deleted after a confirmation.

Three things are checked each time, as the page runs: that a change starts from the open inspection, that the only answer on fitness is setting aside, and that a saved inspection's marks are inside its text.

The proofs don't rule out a crash or a hang. Those about confirmations, and about fault numbers after Undo, rely on Stet's experimental model of a page, and on a new inspection getting an unused id.

Undo's history and the browser's storage are only tested. If two tabs save one inspection at the same moment, the later one wins. Undo is emptied when you open another inspection, or another tab changes this one.

## Where the brief was silent

- Scraping counts as erasing, though it's a touch-up. Adding ink to a name is proposed, and questioned until it's ruled for that very fault.
- A rewriting runs to the end of the whole text, across both passages.
- A name is a whole word, with any prefix. The report also asks about erasing a look-alike that was marked ordinary.
- The report asks about a step that scrapes the letter right before or after a name or an undecided word, or rewrites from the letter right after one. That goes by the order of writing, even across a line break.
- Whenever a step scrapes or rewrites, a caution about unmarked names stands above the steps. It isn't a question for the rabbi.
- The report's head counts the undecided words, if there are any, and says that they're treated as protected.
- The text is entered as it should read. So a missing letter is recorded on the letter that should be there, and it's included in the counts.
- A step that adds ink for a missing letter, by the ruling on its kind, gets a question about writing out of order, unless the fault ends at the text's last letter. On a name, it gets both questions.
- New and Edit text refuse the word ה or ד, with any prefixes, followed by a geresh or an apostrophe, even if the space after that is missing. The refusal gives the first such line, and as everywhere, a line with no letters isn't counted.
- In New and Edit text, Escape asks first if the Text field has been changed, and in an answer, if the rabbi's words have been typed. Cancel closes at once.
- An entry's date starts out blank, and any date is taken. The order of entering decides which answer governs, and the dates don't.
- The record gives the question that an answer was entered beside, with the fault's kind at the time. It leaves out that question's places and counts, which can go out of date, and the details of a lapsed answer, which has its own entry.
- A lapsed remedy is asked about even if your ruling is to leave the fault, or another fault's rewriting takes it in. A rabbi's remedy is for one fault, so it doesn't hold up another fault's rewriting, or raise a question about that.
- Only the answer that governs keeps the question about a neighboring name closed, and it does so whether it says to scrape or to rewrite. If a later answer overrides it, that's asked again.
- A corrected space or line break can turn up a new undecided word. If that's on or beside a fault, the fault's answers lapse, as for any other change of protection.
- The record says of a moved fault's answer that it has lapsed because of the move. The form for moving warns of that first. If a change of wording loses the letters that the answer was about, it never applies again.
- A repaired fault can't be moved at all once the fault whose step repaired it is removed, or a change of wording loses that step's letters, since nothing then says where the work was. Its repair has to be withdrawn first.
- The legend and the map's caption mention gray only while some letter is gray. A fault's number on the parchment has its letter's color.
- A rewriting repairs even the faults within it that were repaired before. Whether it repairs a hole is settled when it's marked done, by the rabbi's remedy or else your ruling, so a repair that's already entered doesn't change. A question about a word doesn't stop a step from being marked done.
- If another tab changes or moves a fault, or changes a step, while its answer or repair is being filled in, so that it's no longer the one that was shown, the entry is refused. That includes the kind and the place of a fault that a rewriting also repairs.
- While a parchment is set aside, each fault that has a reach is labeled "Set aside", and its letters are colored as affected.
- Unmarking a name is always confirmed. The confirmation warns of erasing just the letters that would be left unprotected, and says which words stay protected until you decide. It warns of the whole of a name that an edit of the wording leaves it unable to follow.
- Changing a word's spelling removes the faults and the protection on it. The editor says so before you save, and asks again if that includes a name.
- The form compares the old text with the new, and doesn't see your keystrokes. So it follows a repeated word only if a neighbor, or an end of the text, is still beside it, and there's no other copy between the followed words around it. Otherwise the word's marks go, with the same warning.
- A look-alike that was declared ordinary is undecided again if a word beside it changes.
- A hyphen, or any other sign but a quote, is read as a space. So neighboring words that spell a name between them, as א-להים does, are undecided too.
- If a text is first entered with a space missing, only the four-letter name and the forms of אלהים are spotted inside the longer word.
- The report never spells out a word that's listed in Names, so that a printout needn't be treated as sacred. Notes, and a rabbi's words, are printed as they were typed. Its fixed English sentences don't change if you protect an English word that they happen to use.
- A step doesn't quote another copy of a word that's listed in Names, though that copy isn't listed itself. It does quote a longer word that has the same letters within it, as ישראל has אל.
- A letter that isn't Hebrew is quoted, since it has no name here, unless it's a listed word by itself. The single characters for two yods and for three are named, and never printed as a step's letter.
- The letters on the page are drawn after a scribe's hand, and aren't a model of correct forms.

## The code

In site/src, rules/ has plain functions and their claims, and plan.stet is the place to start. entries.stet has the record, followup.stet says what may be added to it, and record.stet puts it into words. landmarks.stet has what a step says about finding its letter. state/ has what the page remembers, and views/ has what it draws.

It uses Stet's look, data table, dialogs, menus, tabs, toasts, tooltips, shortcuts, file button, icons and undo. It leaves out these parts:

- **zoomable**, since its arrow keys and double click would compete with picking letters. The selected word is enlarged instead.
- **panes**, since the parchment is sized by the window's height.
- **diff_view**, since what matters in an edit is what happens to the marks, and not which words changed.
- **combobox**, since the longest list has eleven choices.
- **data_table** for the lists of faults and names beside the parchment, which are controls for picking a place and have no columns. The report's table uses it. The record is a list of sentences, which reads the same as the copied text.
