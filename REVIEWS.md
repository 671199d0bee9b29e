# Reviews

## 2027-01-09, of b686e22

Three small bugs were found. None gives a wrong term, description or standing, or loses a family.

### What was tried

All of it was on the built page, in Chromium.

- Every row of everyone's list in 14 generated families of 50, with adoptions, second partners and marriages between relatives. All 34,300 rows, of which 5,686 were descriptions, matched a model written for this review.
- Six roll calls played to "ready", with wrong answers, missed links and reloads, and then 2,100 random presses and edits. The order, the count and the blame matched the model, and no error was logged.
- Lists of 300, scrolled at three widths and printed to PDF, with no row missing. Twenty pairs of go-betweens' names, with accents, digits and other scripts.
- Double clicks and taps, leaving a half-typed name, a second tab, Back to a tab that had missed an edit, full storage, and files that were empty or cut short.
- Size. No press took much over a second with 600 people, or with 255 in eight complete generations. With 288 who had married among themselves for eight generations, presses took up to 5 seconds.

### Bugs, worst first

1. **Look up denies what it has just said.**
   - Input: in the invented family, look up what Dev is to Kim. Sam to Lena does the same.
   - Right: nothing on the screen should be false by the entered links. Dev is Nora's partner, and README.md counts an in-law, as Nora is to Kim, as a relative by marriage.
   - Seen: "Dev is the partner of Nora, Kim's sister-in-law", and below it "By the links entered, they share no ancestor, and neither is the partner of one of the other's relatives."

2. **An edit drops the review that was due.**
   - Input: open Flo's family from TICKET.md, and miss a question, so that there's a weak spot. Go on to a review, and finish it and the next two questions. In Who's who, untick Gia, and go back to the drill.
   - Right: a review, then or just after. README.md says "A weak spot comes back at every third question", and the roll call's switch keeps the review whose turn it takes.
   - Seen: two more ordinary questions, making four in a row. With such an edit after every second question, 20 questions in a row had no review, while the practice list grew to 14.

3. **The crib sheet breaks ordinary first names in two.**
   - Input: in Flo's family, rename Di to Christopher, and print Flo's list on Letter or A4.
   - Right: the name in one piece, since it's what the sheet is read by. The "Coming" column beside it is half empty.
   - Seen: "Christoph" with "er" on the next line. Maximilian is "Maximilia" and "n". Alexandra fits. The exact break will depend on the fonts.

### For the owner to decide

- **Should a stepparent's or a full sibling's climb ask for both parents?** Only a half climb does, as an earlier ticket asked, so a forgotten parent can still be blamed on the counting. Finn's parents are Theo and Gail, and Kim is Theo's partner. Answer "mother" for Kim to Finn. The climb asks for Theo twice and never for Gail, and the verdict is "You knew every one", with the shape to practice. "Half-brother" for a full brother goes the same way, with one parent asked of each.
- **Should tags keep the part of a name that tells two people apart?** "Christopher Lindqvist Sr" and "Christopher Lindqvist Jr" both read "Christopher Lindqvist …" in the tree. So do "Mary Elizabeth Smith" and "Mary Elizabeth Johnson", as "Mary Elizabeth …", though the page advises adding a last name.
- **Should names that look alike be one name?** "Mary Ann" typed with two spaces makes a second person, who's shown just like the first. So does "D’Arcy" beside "D'Arcy", with a curly apostrophe for a straight one.
- **Should a printed list say that it was searched?** With "Finn" left in the search box, Maya's sheet is headed "Guests not yet known" and has only Finn, of 27.
- **Should the page say when it can't read something?** If the family in the browser's storage is damaged, the invented one appears with no message. A file that was edited by hand, with "parent" for "parents", opens without those links, and with no message.
- **Should the menus of people use the go-betweens' alphabetical order?** They put Ángel and Émile after every plain name, and "Kid 10" before "Kid 2".

## 2027-01-09, second review, of f8a250e

Six more bugs were found, all in what the page draws or says. None marks an answer wrongly or loses a family. The code hasn't changed since the review above, so its three bugs are still open.

### What was tried

All of it was on the built page, in Chromium, and on what the first review left out.

- The drawings: the picture of the lines for all 992 pairs in the invented family, and trees with several partners, an adoption by grandparents and a marriage across generations.
- The wording of verdicts and of the working, for half, step and in-law ties.
- The "Add" form, with a name that's taken or that begins another.
- 90 missed questions in a row, in families of 80 and 300.
- These all held: saving and reopening names with quotes, markup and emoji; a file with a byte order mark and Windows line ends; opening a file twice and undoing it; blocked storage; searching with either apostrophe; printing in dark mode; and names of nearly 40 characters on a screen 320 pixels wide.

Flo's family is the one in the ticket. Ann and Bob are a couple, with Cy and Di. Flo, who is me, is Di's daughter. Cy and Gia aren't a couple, and have Ed and Abe.

### Bugs, worst first

1. **The tree shows links that nobody entered, after a marriage across generations.**
   - Input: Ann and Bob are a couple, with Cy and Di. Pam has Max and Sue, and Sue has Zoe. Di and Max are a couple, with Flo. Cy and Zoe are a couple, with Ed. Open a file that lists them as Flo, Di, Max, Pam, Ann, Bob, Cy, Sue, Zoe and Ed, and look at the drill's tree.
   - Right: it can be seen that Ed is Cy's son and Cy is Zoe's partner, since the drill's questions are answered from this picture. Ed is Flo's first cousin.
   - Seen: Cy's line runs into Flo's tag, and comes out below it to Ed. So beside "What is Ed to Flo?", Ed looks like the son of Flo and Zoe. The couple's line passes behind Di, leaving a short bar between Cy and his sister, under "A short bar joins a couple". A line went behind someone else's tag in each of 20 shuffled orders of that file.

2. **A description swaps its two names, if they're written right to left.**
   - Input: in Flo's family, remove Abe, and rename Flo to ليلى (Layla) and Ed to عمر (Omar). Look up what Gia is to Layla. Hebrew names do the same in Who's who.
   - Right: Omar's name after "mother of", and Layla's before "'s first cousin". Both halves of a description must be true.
   - Seen: the names change places on the screen, so it reads as "Gia is the mother of Layla, Omar's first cousin". The text underneath is in the right order, so it takes a picture to see this.

3. **The "Add" form hides its warning that a name is taken.**
   - Input: in Flo's family, rename Abe to Edith. Add a sibling to Flo, type "Ed" for a new brother of that name, and press Enter.
   - Right: "Ed is in the family already, and will be linked. For a different Ed, add a last name or a nickname" can be read first. Families do repeat names.
   - Seen: the list of suggestions, Ed and Edith, covers the warning, though the button does change to "Link". Enter adds nobody, and gives cousin Ed a third parent, Di, which makes him Flo's half-brother. Undo takes it back. With only one suggestion, the warning can be read.

4. **The verdict calls an answer the reverse term when it isn't.**
   - Input: Kim is the partner of Finn's father, Theo. To "What is Kim to Finn?", answer "daughter-in-law", get the links right, and press "Show me". "Half-nephew" for a plain uncle does the same.
   - Right: the verdict says nothing false. Finn's end is "stepson", as the working beside it says, so the tie was wrong as well as the direction.
   - Seen: "Right pair of words, wrong way round", and "You said “daughter-in-law”. That's the word for Finn's end of it".

5. **The working for an in-law teaches a term that the drill marks wrong.**
   - Input: Cy's parents are Ann and Hal, and Di's are Ann and Bob. Flo is Di's daughter, and Gia is Cy's partner. Look up what Gia is to Flo.
   - Right: the working calls Cy a half-uncle. README.md says that aunts through half siblings "are half too".
   - Seen: "Cy is a sibling of Flo's mother Di, and so Flo's uncle", with no word of "half". In the drill, "uncle" for Cy is wrong.

6. **Tags cover the labels in the picture of the lines.**
   - Input: in the invented family, look up Alma to Dev, and Alma to Maya.
   - Right: "great-granddaughter" can be read beside Nora, and "great-great-granddaughter" beside Maya.
   - Seen: Dev's tag sits on the first, leaving "grea" and "hter". The second reads "at-great-granddaughter". A tag overlaps a label in 104 of that family's 788 pictures, some only by a letter. The count will depend on the fonts.

### For the owner to decide

- **Should a wrong answer count when its question is left halfway?** README.md says that it doesn't. Get a shape right twice, answer its third question wrongly, miss a link in the climb, and press the shape's "Practice". One right answer then gives "That makes three, so this shape is mended", with 3 "in a row". The missed link is never listed.
- **Should a stepfather be listed as a distant cousin first?** Any tie by descent comes first. If Flo's mother's partner is also her mother's second cousin, his tag says "second cousin once removed +1", and his son's says "third cousin +1". The stepfather and stepbrother come last of Flo's relatives in Who's who.
- **Is the drill quick enough with a long practice list?** With 300 people, the press that scored an answer took 0.1 seconds at first, 0.8 after 31 misses, and up to 2.3 after 90. Changing a pronoun then took 2 seconds too. With 80 people, no press took over 0.2.
- **Should the tree on a phone open on the chosen person?** With six generations and 51 people, My family opened on the middle four rows, and "me" was below the frame.
