# Reviews

## 2027-01-08, of aec6e2d

I drove the built server as a registrar, a dispatcher and several developers, and the page through scenes and Chromium. I tried:
- Over a million drawn pairs of names, with each spelling of their directions, abbreviations and numbers, and every character up to U+2FFFF. Nothing panicked.
- "Approve ready names" with a double click, a reload, an outage and lost replies, on a phone's screen, and in 40 races between four confirmations and a withdrawal. Each report had just the names that were approved, and the proposals were the same after `kill -9`.
- A submission's draft across a closed tab, a sign-out, another account and a new area, and a refused form whose rows are then removed.
- An objection that arrives while the registrar is confirming, a list that changes under the Retire dialog, another developer's ids, and the printed letter.
- Areas of up to 20,000 streets, and one developer's 500 costly proposals with 100 comments on each.

No name passed without consent to a clash that the app had found.

### Bugs, worst first

**1. W 42 St is approved beside West 42nd Street, and no dispatcher sees it.**
- Input: record West 42nd Street and Fifth Avenue. Propose W 42 St and 5 Avenue, and approve them.
- Right answer: each is refused as a duplicate, or at least needs consent. They're the same streets, as signs and address lists often write them. NOTES.md says that abbreviations and numerals don't make a name different, and this isn't one of README.md's three limits.
- What it did: it found no clash, and both joined the list. West N Street is clear of West Nth Street for 31 of the numbers up to 199: 1 to 7, 9, 10, 12, and those ending in 0, 1 or 2 in the 20s to 60s, 80s and 90s.

**2. A developer can tell which streets came from one of another's submissions.**
- Input: Ann submits Quarry Road and Heron Way, then a second submission with Osprey Court and Alder Close, and proposes Zinc Way alone. The registrar uses "Approve ready names" on each submission, and approves Zinc Way from its page. Bo, another developer, opens the area's streets.
- Right answer: nothing that Bo is sent groups them. Rule 16 says that he learns nothing of another's submission except that its names are proposed. Commit b7e3a17 closed the same leak in the streets' ids.
- What it did: the reply to `streets/register` gave each submission's streets one `added_at`, to the millisecond, and Zinc Way another. The table prints only the day, so it takes reading the reply.

**3. An area with many numbered streets loses its Streets page.**
- Input: paste County Road 1 to County Road 2100 into an area, 1,000 at a time, and open that area.
- Right answer: the list. The app accepted every street, and README.md says that an area of 5,000 is tested.
- What it did: the page said "Something went wrong", since `streets/register` gave 507, over its memory limit. That page is the only place to record, retire or download the area's streets, so the registrar can't undo it. 2,000 County Roads still open. A city grid fails too: NW, NE, SW and SE, with 1st to 199th, and Street, Avenue, Court, Terrace and Place, which is 3,980 streets.

**4. A leading zero hides a duplicate if the number is over 999.**
- Input: record County Road 1200, and propose County Road 01200.
- Right answer: it's refused as a duplicate, as Road 0100 is beside Road 100. NOTES.md says that leading zeros are ignored, and rule 4 that no duplicate joins a list, whoever consents.
- What it did: it showed a one-letter clash, and after consent listed both.

### For the owner to decide

I saw each of these. They follow from choices or limits that README.md or NOTES.md gives.

1. **Should "Approve ready names" warn of an earlier objection?** A dispatcher objects to Pine Road beside Vine Street. Ann withdraws it, and adds Pine Road again as a choice, which starts with no answers. It's ready once another dispatcher consents, or with no dispatcher at all if Vine Street has been retired. Its own page says "A dispatcher objected then", but the submission's page and the list don't, so the registrar approves it unwarned.
2. **Should a street that's recorded again need consent beside a name that was approved while it was off the list?** With Oak Lane waiting for dispatch, the registrar retired Oak Road, approved Oak Lane and recorded Oak Road again. Both are listed, and no dispatcher answered. Correcting a spelling opens the same gap.
3. **Should more names that sound the same go to a dispatcher?** These pairs are all clear: Phillips Road and Filips Road, 1000 Road and One Thousand Road, OakRoad and Oak Lane, North Green and Green, Avenue A and A Avenue, and NW Highway and West Road, though N.W. Highway clashes with West Road.
4. **Is North E Street the same name as North East Street?** It's refused as a duplicate, so a town that has both can't list both. E Street only clashes with East Street.
5. **Are limits for each account enough, when anyone may join?** Beside 5,000 streets, each account that made 500 costly proposals added nearly a second to a dispatcher's desk. With 14 such accounts, it took 12 seconds to load.

## 2027-01-08, second review, of e0dd972

The code is the same as in the first review, so its findings stand. I looked elsewhere, with the built server and a real pointer in Chromium. I tried:
- A dispatcher's screens while others approve, withdraw and answer, and while the server restarts, their session ends, or their role changes.
- Mail through a stand-in SMTP relay that puts off or refuses one developer's address, and across a restart. Mail that was put off arrived once, and held up nobody else's.
- Inviting a taken address or the same one twice, changing ADMIN_EMAIL, and 40 races in which two registrars demote each other. One was always left.
- Pasting 1,000 lines, the downloaded list, a draft in two tabs, double clicks, and typing on a slow or dead network.
- About 100 pairs of names as address lists write them.
- 48,000 proposals, with which a desk loads in about 2 seconds, and a name with 2,000 clashes.

### Bugs, worst first

**1. A dispatcher's click can consent to a clash that they never read.**
- Input: Riverside lists Horne Street. Ann proposes Heron Way, and Bo proposes Heron Lane, which gets its consent. A dispatcher opens Heron Way's page, and points at Consent beside Horne Street. The registrar approves Heron Lane, and half a second later the dispatcher clicks.
- Right answer: the click consents beside Horne Street, or is stopped because the clashes have changed. SPEC.md asks for consent "to that particular clash", and site/src/queue.stet says that it keeps clashes in place so that none is consented to unread.
- What it did: the new clash with Heron Lane took the old one's place, with its Consent button under the pointer. The click saved consent to Heron Way beside Heron Lane, the closer pair, and left Horne Street unanswered. It asked nothing first, though a toast then named the pair. Once Horne Street had consent too, Heron Way was approved.
- It also happens on the desk, and at a phone's width. On the desk, a withdrawal does it too: with Pine Road, Oak Lane and Elm Court waiting on one clash each, Ann withdrew Pine Road, and a click meant for Oak Lane made Elm Court ready.

**2. North Highway W is approved beside Highway W, and no dispatcher sees it.**
- Input: record Highway W. Propose North Highway W, and approve it.
- Right answer: it needs consent, as N Highway W does. Rule 13 says that a name never escapes a dispatcher by the way that its direction is written. North Highway D beside Highway D needs consent too, and so does North Avenue W beside Avenue W.
- What it did: it found no clash, and listed both. That's so for the letters N, S, E and W and no others, and whichever name comes first. South Hwy E was approved beside Highway E, and North Road E beside Road E.

**3. Road 00.5 isn't a duplicate of Road 0.5.** This is another case of the first review's bug 4, with a number under 1,000.
- Input: record Road 0.5, and propose Road 00.5.
- Right answer: it's refused, as Road 01.5 is beside Road 1.5. NOTES.md says that leading zeros are ignored.
- What it did: it accepted the proposal, with an ordinary clash.

### For the owner to decide

I saw each of these. None breaks a rule in README.md or NOTES.md.

1. **Should the app know more of the usual abbreviations?** Each of these was approved with no clash, beside the street that it abbreviates: Co Rd 5 (County Road 5), St Rd 7 (State Road 7), Oak Vw (Oak View), Oak Holw (Oak Hollow) and Elm Pky (Elm Parkway). Elm Grn, Elm Cmns, Elm Pk and Ste Anne Rd are clear of theirs too. README.md says that only the listed abbreviations are known, but SPEC.md says that an exact duplicate is always refused.
2. **Should a pasted list say how many lines it skipped?** I pasted 300 streets, with "Martin Luther King, Jr. Blvd" and "38 1/2 Street" among them. Those two were marked only far down a preview that shows six lines at a time. The button said "Record 298 streets", and then the text was cleared. Martin Luther King Jr Blvd was later approved as a new name, with no clash. Should a comma and a slash be allowed, too?
3. **May one person both consent to a name and approve it?** A dispatcher consented to Pine Road's clashes, was made a registrar, and approved it. Rule 8 only covers their own proposals.
4. **Should Enter send a whole submission?** Pressing it after the first street's first choice submitted the development with that one street, and asked nothing. No street can be added afterward, so the developer has to withdraw and start again, or have two letters for one plat.
5. **Should the first registrar be able to give their name?** Each registrar that ADMIN_EMAIL adds is called "Town Registrar", and no screen changes that. Histories and the letter go by that name, so two such registrars can't be told apart there.
