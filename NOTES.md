# Notes

## Open questions
- Should the town have a time zone? A developer is sent only the day of an approval, and the server knows no zone but UTC. So for a name that's approved on an American evening, a developer's list shows the next day, while an official's shows their own.
- May a developer see which registrar approved another's street? For now they don't, since in a town with two registrars that groups streets more closely than their day.

## Rules that always hold
1. A proposed name that resembles a street in its area is never approved without a dispatcher's consent to that very pair of names. Consent to one clash counts for no other.
2. No name is approved while a dispatcher's objection to it stands, whatever has become of the street.
3. A name is checked against the list as it is at the moment of approval. Of two similar proposals, the second to be approved needs consent to its clash with the first.
4. No duplicate ever joins an area's list, whichever known abbreviations it's written with, and whoever consents.
5. A name never changes or moves to another area once it's proposed or listed, so a consent can't come to mean something else.
6. Only a dispatcher answers a clash, only in their own name, and only while the proposal is open.
7. Only a registrar approves or rejects a name, or changes the areas and their lists.
8. Nobody answers or decides on their own proposal, even if their role has changed since they made it.
9. Only a developer proposes a name, in their own name, and only they can withdraw it.
10. A decision is final, and an approved name goes on its area's list at that moment.
11. A proposal's history is never rewritten, and no street leaves a list without a record of who retired it and why.
12. A developer never sees who made another's proposal, what it's for, or what was said about it.
13. A name never escapes a dispatcher by the way that its direction is written, or by whether its number is ordinal, apart from the limits that README.md gives.
14. A planned street never gets two approved names, nor a name while a better choice for it is open.
15. A name in a submission needs every consent that it would need alone.
16. A developer learns nothing of another's submission, except that its names are proposed. Nothing that they're sent groups its streets more closely than the day that the list shows.
17. "Approve ready names" approves no name that the registrar wasn't shown in its list.
18. The page and the mail report as approved just the names that were.
19. A dispatcher's click is never saved for a clash that has only just taken another's place.

| | Developer | Dispatcher | Registrar |
|-|-|-|-|
| Read the street lists, and check a name | yes | yes | yes |
| Read a proposal, and comment on it | their own | all | all |
| Read a submission, and print its letter | their own | all | all |
| Propose a name, or withdraw their own | yes | | |
| Send a submission, or add a choice to their own | yes | | |
| Consent or object to a clash | | yes | |
| Approve or reject a name | | | yes |
| Approve a submission's ready names together | | | yes |
| Keep the areas, the lists and the accounts | | | yes |

A visitor who hasn't signed in sees nothing.

## Other rules
- Anyone may create an account, and is then a developer. A registrar invites dispatchers and other registrars, or changes someone's role.
- People choose their own names. So a history marks each entry by the proposal's own developer "Developer", apart from their name and whatever their role is now, and marks no other.
- A name has up to 60 Latin letters, digits, spaces and the marks `- . ' &`.
- Case, spacing, punctuation, accents, abbreviations and numerals don't make a name different: `N. 5th St` duplicates `North Fifth Street`, and S Park Road duplicates Spark Road.
- The exception is a gap between two digits, whether it's a space, a dot, a hyphen or an apostrophe. Road 1.5 clashes with Road 15, and duplicates Rd 1-5 and Road One Five. Route 20-1 clashes with Route 21, and so with Route Twenty-One.
- A plain number clashes with its ordinal, and doesn't duplicate it. So 42, Forty-Two, 42nd, 42d and Forty-Second are one number, as any is in digits, or up to 999 in words. That's no new way to be one letter apart or share a code, so Fire Lane is clear of Fifth Avenue.
- A "d" makes an ordinal only after a 2 or a 3. A suffix that stands apart, as in 2 D Street, is tried both as a suffix and as a word.
- Leading zeros are mostly ignored, so Road 1.05 duplicates Road 1.5. They may leave only a clash, as County Road 01200 has with County Road 1200, and Road 00.5 with Road 0.5. An & is the word "and" and not a gap, so Route 1&9 only clashes with Route 1-9.
- An objection stands until its author lifts it by consenting, or its two names no longer resemble each other. A consent stands whatever becomes of its dispatcher.
- A retired street stays among an open proposal's clashes only while a dispatcher objects, and is marked as retired there and on the desks. Only those who still object can answer it, and lifting an objection isn't consent to any listed street.
- Spaced initials that begin a name are read as directions if they can be, and are also spelled as initials. So W. E. B. Du Bois Ave clashes with WEB Du Bois Lane. If only an ending follows, as in N A Street, they're a direction and a letter.
- Duplicates are refused within a dispatch area. The same name in another area is pointed out, and doesn't stop a proposal.
- Oak Lane isn't a duplicate of Oak Road. It's a clash, so it needs consent.
- Letters that could be an abbreviation or a direction also count as they're written. So JR Smith Road duplicates J.R. Smith Road, Ave Maria Lane resembles Ava Maria Lane, and George W Bush Road resembles George Bush Lane.
- Two names resemble each other if, without their endings, they're the same, one letter apart (changed, added or dropped), or have the same Soundex code. src/names/vocabulary.stet lists the endings. One that's split in two isn't known, so Oak By-Pass is clear of Oak Road.
- The check errs toward asking a dispatcher. It also tries a name without a direction or a leading The, and compares the spelling of whole names, so Oak Hill resembles Oak Mill.
- Every County Road clashes with every other, since a Soundex code is used up before the number. North Park Road clashes with North Hill Road, since each may be a street called North.
- A direction just before the ending is ignored, so Key West Road clashes with Kay Lane.
- A name is tried with at most the last three words of its leading directions, and with up to two of its endings or all of them.
- A two-part direction is also tried without its first half, however it's written, so NW Gate Road resembles Westgate Lane. Sharing a half isn't a clash.
- A direction with only an ending after it is the name itself, so North Road doesn't resemble South Road, and NW Highway duplicates Northwest Highway. N E Street is tried both as Northeast Street and as E Street.
- A road that's lettered N, S, E or W is also tried without a direction before it, whatever its ending. So North Highway W is tried both as Highway W and as North Highway, and clashes with Highway D and South Highway E too. North Highway West clashes with Highway W, and is clear of South Highway West.
- A letter after an ending is also read as a direction, so Avenue N duplicates Avenue North.
- Unless a letter follows it, an ending is never tried as the name after a direction, so North Meadows is clear of South Meadows and of Meadows Lane.
- A lone N, S, E or W before two or more endings is only a direction. So N Park Road is clear of A Street, and E Street Extension clashes with E Street because that may be East Street.
- Any dispatcher may answer a clash in any area. If dispatchers disagree, the objection wins, and only its author can lift it. If they've left, the name has to be proposed again.
- A street that already exists is recorded without consent. The list shows who recorded or retired each street, and which resemble each other.
- The list names a street's first three look-alikes, and counts the rest. An area of 5,000 streets opens within ten seconds, however alike they are.
- Officials also see who approved a street. A developer is sent only the day on which it was approved, and that's the day in UTC. Every other day is the reader's own.
- Two saved streets that are now duplicates stay listed, marked as look-alikes, until the registrar retires one.
- An open proposal that now duplicates a street can only be rejected or withdrawn while that street is listed. The desk shows it apart, and doesn't ask dispatchers about it. Of two open proposals that are now duplicates, only one can be approved.
- A misspelled street is retired and recorded again. Consents that were given against the old entry don't carry over, and objections to it still stand.
- An area can be renamed, but not removed, and no two have the same name.
- An open proposal holds its exact name in its area. Until it closes, nobody else can propose that name, and the registrar can't record it as an existing street.
- Two similar open proposals don't block each other. Each is shown the other's name, and nothing else about it, unless they're choices for one planned street.
- A proposal can't be edited. Its developer corrects a detail in a comment, or withdraws it and proposes again. Comments close with the proposal.
- A developer may have 500 proposals that are open or were made in the past day, and may comment 100 times on each. Those limits are for each account. Officials' comments have no limit.
- A name with over 50 clashes is counted on a dispatcher's desk, and answered on its own page.
- When the clashes on a dispatcher's desk or on a proposal's page change, other than by an answer that was given there, the page says so. For two seconds after the latest such change, Consent and Object save nothing there, and say why. A reason that's being typed stays with its pair.
- An objection needs a reason, which the developer sees. A dispatcher can change their own answer until the proposal closes.
- The registrar may reject any open proposal, even one that has every consent, and has to give a reason. A rejected or withdrawn name can be proposed again, and starts with no answers, but officials are shown the earlier attempt and whether a dispatcher objected.
- A developer gets an email when a dispatcher objects and when the registrar decides. Officials get none, and work from their desk.
- The registrar can paste up to 1,000 streets at a time. Duplicates and lines that aren't names are pointed out and skipped.
- A closed proposal shows the clashes that were answered, even if those streets have since been retired, or no longer clash with it.

## Submissions
- A submission has an area, a development's name and 1 to 50 planned streets. Each of those has a location and one to three names, best first. A choice that's left blank is skipped.
- It's accepted whole or not at all. It's refused if a name is ill-formed, or duplicates a street, an open proposal or another of its names, or if it would take its developer past 500 proposals. A refusal points out each name at fault, which is the later of two that duplicate each other, and keeps what was typed.
- An unsent submission stays as a draft on its developer's device, for their account alone, even after they sign out.
- Names are checked as they're typed, also against each other. The form lists the first five look-alikes of each kind, and counts the rest.
- Each name is a proposal. A planned street's best open name is current, and its other open names are in reserve.
- A reserve holds its name, and can be commented on, withdrawn or rejected. It can't be answered or approved, and is on no desk. To other developers it looks like any open proposal.
- When the current name is rejected or withdrawn, the next open one becomes current at that moment. An objection alone moves nothing on.
- When the current name is approved, its reserves close as "Not needed". That frees their names, sends no mail and shows on no desk.
- A name's history records when it became current, even if that was at once, and when it wasn't needed. Those entries are shown under nobody's name.
- Until a planned street has had a name approved, its developer may add a choice, which ranks last and counts toward the 500. At most three may be open at once. Nothing else in a submission can be changed.
- Similar names for different planned streets need consent, as any two proposals do.
- A submission's page shows each planned street, its choices in order with their stages, and how many streets are named. One whose name has been retired doesn't count. It's reached from each of its proposals, and from the list of submissions. It and the form work on a phone.
- The letter is printed without the app's menus. It gives the development, developer, area and today's date, and each planned street's location, its approved name, and who approved that and when. No other choice appears.
- In the letter, a planned street with no approved name says "Not named", and a name that's since been retired says "Retired", even if it has been recorded again. Either one heads the letter "Incomplete".

## Approving a submission's ready names
- A submission's page offers a registrar "Approve ready names" while at least one of its names is ready, unless the submission is their own.
- The button opens a list of the ready names and their locations, in the order of the planned streets, with one optional note. The list stays as it was when it opened. Cancelling changes nothing. It works on a phone.
- Confirming approves the listed names in that order. Each is an ordinary approval with that note, and is checked as things stand at that moment. A name that wasn't listed is left alone, even if it's ready by now.
- The list shows no clashes, so a listed name that has gained one since is still approved if that has consent.
- Two listed names may resemble each other. The first is then approved, and the second waits for consent to its clash with the first.
- The page says how many names were approved, and names each listed one that wasn't, with the reason. The others still go through.
- The developer gets one mail, which lists the approved names and links to the submission. It doesn't have the note. If no name was approved, there's no mail.
