# Notes

There are no open questions about the spec.

## Rules that always hold
1. A proposed name that resembles a street in its area is never approved without a dispatcher's consent to that very pair of names, whether it stands alone or is in a submission. That goes by the list at the moment of approval, so of two similar proposals, the second to be approved needs consent beside the first.
2. No name is approved while a dispatcher's objection to it stands, whatever has become of the street.
3. No duplicate ever joins an area's list, whichever known abbreviations it's written with, and whoever consents.
4. A name never escapes a dispatcher by the way that its direction is written, or by whether its number is ordinal, apart from the limits that README.md gives.
5. A name never changes or moves to another area once it's proposed or listed, so a consent can't come to mean something else.
6. Nobody does more than the table below allows them, or proposes or answers in another's name. Nobody answers or decides on their own proposal, even if their role has changed since they made it.
7. A decision is final, and an approved name goes on its area's list at that moment. A closed proposal takes no more answers.
8. A proposal's history is never rewritten, and no street leaves a list without a record of who retired it and why.
9. A planned street never gets two approved names, nor a name while a better choice for it is open.
10. A developer learns nothing of another's proposal or submission, except that its names are proposed: not who made it, what it's for, or what was said about it. Nothing that they're sent groups its streets more closely than the day that the list shows.
11. "Approve ready names" approves no name that the registrar wasn't shown in its list. The page and the mail report as approved just the names that were.
12. A dispatcher's click is never saved for a clash that has only just taken another's place.

| | Developer | Dispatcher | Registrar |
|-|-|-|-|
| Read the street lists, and check a name | yes | yes | yes |
| Read a proposal, and comment on it | their own | all | all |
| Read a submission, and print its letter | their own | all | all |
| Propose a name, or withdraw their own | yes | | |
| Send a submission, or add a choice to their own | yes | | |
| Consent or object to a clash, in any area | | yes | |
| Approve or reject a name, or approve a submission's ready names | | | yes |
| Keep the areas, the lists and the accounts | | | yes |

A visitor who hasn't signed in sees nothing.

## Other rules

### Names
These add to "How names are read" in README.md.
- A name has up to 60 Latin letters, digits, spaces and the marks `- . ' &`.
- A gap between two digits may be a space, a dot, a hyphen or an apostrophe, so Road 1.5 duplicates Rd 1-5 and Road One Five. Route 20-1 clashes with Route 21, and so with Route Twenty-One. An & is the word "and" and not a gap, so Route 1&9 only clashes with Route 1-9.
- 42, Forty-Two, 42nd, 42d and Forty-Second are one number, as any is in digits, or up to 999 in words. That's no further way to be one letter apart or share a code, so Fire Lane is clear of Fifth Avenue.
- A "d" makes an ordinal only after a 2 or a 3. A suffix that stands apart, as in 2 D Street, is tried both as a suffix and as a word.
- Letters that could be an abbreviation or a direction also count as they're written. So JR Smith Road duplicates J.R. Smith Road, Ave Maria Lane resembles Ava Maria Lane, and George W Bush Road resembles George Bush Lane.
- Spaced initials that begin a name are read as directions if they can be, and are also spelled as initials. So W. E. B. Du Bois Ave clashes with WEB Du Bois Lane. If only an ending follows, as in N A Street, they're a direction and a letter.
- The check errs toward asking a dispatcher. It also tries a name without a leading The, and compares the spelling of whole names, so Oak Hill resembles Oak Mill. Every County Road clashes with every other, since a Soundex code is used up before the number.
- A name is tried with at most the last three words of its leading directions, and with up to two of its endings or all of them.
- A two-part direction is also tried without its first half, however it's written, so NW Gate Road resembles Westgate Lane. Sharing a half isn't a clash.
- A direction with only endings after it may be the name itself. So North Road is clear of South Road, NW Highway duplicates Northwest Highway, and North Park Road clashes with North Hill Road. N E Street is tried both as Northeast Street and as E Street, and E Street Extension clashes with E Street, which may be East Street.
- A lone ending after a direction isn't tried as the name, so North Meadows is clear of South Meadows and of Meadows Lane. It is if a letter follows it, so North Highway W clashes with Highway D and South Highway E, as well as being a street called North. North Highway West clashes with Highway W, and is clear of South Highway West.

### Areas and their lists
- An area can be renamed, but not removed, and no two have the same name.
- The same name in another area is pointed out, and doesn't stop a proposal.
- The registrar can paste up to 1,000 streets at a time. Duplicates and lines that aren't names are pointed out and skipped.
- The list shows who recorded or retired each street, and officials also see who approved one. It names a street's first three look-alikes, and counts the rest. Its page opens within ten seconds for 5,000 streets, however alike they are.
- Two saved streets that are now duplicates are marked as look-alikes, until the registrar retires one.
- A misspelled street is retired and recorded again. Consents that were given against the old entry don't carry over.

### Proposals
- An open proposal holds its exact name in its area, even in reserve. Until it closes, nobody else can propose that name, and the registrar can't record it as an existing street.
- Two similar open proposals don't block each other. Each is shown the other's name, unless they're choices for one planned street.
- An open proposal that now duplicates a street can only be rejected or withdrawn while that street is listed. The desk shows it apart, and doesn't ask dispatchers about it.
- A proposal can't be edited. Its developer corrects a detail in a comment, or withdraws it and proposes again. Comments close with the proposal.
- Each developer's account may have 500 proposals that are open or were made in the past day, counting every choice in a submission, and may comment 100 times on each. Officials' comments have no limit.
- People choose their own names. So a history marks each entry by the proposal's own developer "Developer", apart from their name and whatever their role is now, and marks no other.
- The registrar may reject any open proposal, even one that has every consent, and has to give a reason. A rejected or withdrawn name can be proposed again, and starts with no answers, but officials are shown the earlier attempt and whether a dispatcher objected.
- A closed proposal shows the clashes that were answered, even if those streets have since been retired, or no longer clash with it.
- A developer gets an email when a dispatcher objects and when the registrar decides, unless their account is disabled. Officials get none, and work from their desk.

### Dispatchers' answers
- An objection needs a reason, which the developer sees. A dispatcher can change their own answer until the proposal closes.
- An objection stands until its author lifts it by consenting, or its two names no longer resemble each other. If its author has left, the name has to be proposed again. A consent stands whatever becomes of its dispatcher.
- A retired street stays among an open proposal's clashes only while a dispatcher objects, and is marked as retired there and on the desks. Lifting that objection isn't consent to any listed street.
- A name with over 50 clashes is counted on a dispatcher's desk, and answered on its own page.
- When the clashes on a dispatcher's desk or on a proposal's page change, other than by an answer that was given there, the page says so. For two seconds after the latest such change, Consent and Object save nothing there, and say why. A reason that's being typed stays with its pair.

### Submissions
- A submission has an area, a development's name and 1 to 50 planned streets. Each of those has a location and one to three names, best first, and each name is a proposal. A choice that's left blank is skipped.
- It's accepted whole or not at all. It's refused if any of its names couldn't be proposed, or duplicates another of them. A refusal points out each name at fault, which is the later of two that duplicate each other, and keeps what was typed.
- An unsent submission stays as a draft on its developer's device, for their account alone, even after they sign out.
- Names are checked as they're typed, also against each other. The form lists the first five look-alikes of each kind, and counts the rest.
- A planned street's best open name is current, and its other open names are in reserve. A reserve can be commented on, withdrawn or rejected. It can't be answered or approved, and is on no desk.
- When the current name is rejected or withdrawn, the next open one becomes current at that moment. An objection alone moves nothing on.
- When the current name is approved, its reserves close as "Not needed". That frees their names, sends no mail and shows on no desk.
- A name's history records when it became current, even if that was at once, and when it wasn't needed. Those entries are shown under nobody's name.
- Until a planned street has had a name approved, its developer may add a choice, which ranks last. At most three may be open at once. Nothing else in a submission can be changed.
- A submission's page shows each planned street, its choices in order with their stages, and how many streets are named. One whose name has been retired doesn't count. It's reached from each of its proposals, and from the list of submissions.
- The form, that page and the list of ready names work on a phone.
- The letter is printed without the app's menus. It gives the development, developer, area and today's date, and each planned street's location, its approved name, and who approved that and when. No other choice appears.
- In the letter, a planned street with no approved name says "Not named", and a name that's since been retired says "Retired", even if it has been recorded again. Either one heads the letter "Incomplete".

### Approving a submission's ready names
- A submission's page offers a registrar "Approve ready names" while at least one of its names is ready, unless the submission is their own.
- The button opens a list of the ready names and their locations, in the order of the planned streets, with one optional note. The list stays as it was when it opened, and cancelling changes nothing.
- Confirming approves the listed names in that order. Each is an ordinary approval with that note, and is checked as things stand at that moment. So of two that resemble each other, the first is approved and the second waits for consent. The list shows no clashes, so a name that has gained one since is still approved if that has consent.
- The page says how many names were approved, and names each listed one that wasn't, with the reason. The others still go through.
- The developer gets one mail, which lists the approved names and links to the submission. It doesn't have the note. If no name was approved, there's no mail.
