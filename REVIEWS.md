# Reviews

## 2027-01-09, of b686e22

Three small bugs were found. None gives a wrong term, description or standing, or loses a family.

### What was tried

All of it was on the built page, in Chromium.

- Every row of everyone's list in 14 generated families of 50, with adoptions, second partners and marriages between relatives. All 34,300 rows, of which 5,686 were descriptions, matched a model written for this review.
- Six roll calls played to "ready", with wrong answers, missed links and reloads, and then 2,100 random presses and edits. The order, the count and the blame matched the model, and no error was logged.
- Lists of 300, scrolled at three widths and printed to PDF, with no row missing. Twenty pairs of go-betweens' names, with accents, digits and other scripts.
- Double clicks and taps, leaving a half-typed name, a second tab, Back to a tab that had missed an edit, full storage, and files that were empty or cut short.
- Size. No press took much over a second with 600 people, or with 255 in eight complete generations. With 288 who had married among themselves for eight generations, presses took up to 5 seconds.

### Bugs, worst first

1. **Look up denies what it has just said.**
   - Input: in the invented family, look up what Dev is to Kim. Sam to Lena does the same.
   - Right: nothing on the screen should be false by the entered links. Dev is Nora's partner, and README.md counts an in-law, as Nora is to Kim, as a relative by marriage.
   - Seen: "Dev is the partner of Nora, Kim's sister-in-law", and below it "By the links entered, they share no ancestor, and neither is the partner of one of the other's relatives."

2. **An edit drops the review that was due.**
   - Input: open Flo's family from TICKET.md, and miss a question, so that there's a weak spot. Go on to a review, and finish it and the next two questions. In Who's who, untick Gia, and go back to the drill.
   - Right: a review, then or just after. README.md says "A weak spot comes back at every third question", and the roll call's switch keeps the review whose turn it takes.
   - Seen: two more ordinary questions, making four in a row. With such an edit after every second question, 20 questions in a row had no review, while the practice list grew to 14.

3. **The crib sheet breaks ordinary first names in two.**
   - Input: in Flo's family, rename Di to Christopher, and print Flo's list on Letter or A4.
   - Right: the name in one piece, since it's what the sheet is read by. The "Coming" column beside it is half empty.
   - Seen: "Christoph" with "er" on the next line. Maximilian is "Maximilia" and "n". Alexandra fits. The exact break will depend on the fonts.

### For the owner to decide

- **Should a stepparent's or a full sibling's climb ask for both parents?** Only a half climb does, as an earlier ticket asked, so a forgotten parent can still be blamed on the counting. Finn's parents are Theo and Gail, and Kim is Theo's partner. Answer "mother" for Kim to Finn. The climb asks for Theo twice and never for Gail, and the verdict is "You knew every one", with the shape to practice. "Half-brother" for a full brother goes the same way, with one parent asked of each.
- **Should tags keep the part of a name that tells two people apart?** "Christopher Lindqvist Sr" and "Christopher Lindqvist Jr" both read "Christopher Lindqvist …" in the tree. So do "Mary Elizabeth Smith" and "Mary Elizabeth Johnson", as "Mary Elizabeth …", though the page advises adding a last name.
- **Should names that look alike be one name?** "Mary Ann" typed with two spaces makes a second person, who's shown just like the first. So does "D’Arcy" beside "D'Arcy", with a curly apostrophe for a straight one.
- **Should a printed list say that it was searched?** With "Finn" left in the search box, Maya's sheet is headed "Guests not yet known" and has only Finn, of 27.
- **Should the page say when it can't read something?** If the family in the browser's storage is damaged, the invented one appears with no message. A file that was edited by hand, with "parent" for "parents", opens without those links, and with no message.
- **Should the menus of people use the go-betweens' alphabetical order?** They put Ángel and Émile after every plain name, and "Kid 10" before "Kid 2".
