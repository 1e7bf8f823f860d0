# Reviews

## 2027-01-08, of aec6e2d

I drove the built server as a registrar, a dispatcher and several developers, and the page through scenes and Chromium. I tried:
- Over a million drawn pairs of names, with each spelling of their directions, abbreviations and numbers, and every character up to U+2FFFF. Nothing panicked.
- "Approve ready names" with a double click, a reload, an outage and lost replies, on a phone's screen, and in 40 races between four confirmations and a withdrawal. Each report had just the names that were approved, and the proposals were the same after `kill -9`.
- A submission's draft across a closed tab, a sign-out, another account and a new area, and a refused form whose rows are then removed.
- An objection that arrives while the registrar is confirming, a list that changes under the Retire dialog, another developer's ids, and the printed letter.
- Areas of up to 20,000 streets, and one developer's 500 costly proposals with 100 comments on each.

No name passed without consent to a clash that the app had found.

### Bugs, worst first

**1. W 42 St is approved beside West 42nd Street, and no dispatcher sees it.**
- Input: record West 42nd Street and Fifth Avenue. Propose W 42 St and 5 Avenue, and approve them.
- Right answer: each is refused as a duplicate, or at least needs consent. They're the same streets, as signs and address lists often write them. NOTES.md says that abbreviations and numerals don't make a name different, and this isn't one of README.md's three limits.
- What it did: it found no clash, and both joined the list. West N Street is clear of West Nth Street for 31 of the numbers up to 199: 1 to 7, 9, 10, 12, and those ending in 0, 1 or 2 in the 20s to 60s, 80s and 90s.

**2. A developer can tell which streets came from one of another's submissions.**
- Input: Ann submits Quarry Road and Heron Way, then a second submission with Osprey Court and Alder Close, and proposes Zinc Way alone. The registrar uses "Approve ready names" on each submission, and approves Zinc Way from its page. Bo, another developer, opens the area's streets.
- Right answer: nothing that Bo is sent groups them. Rule 16 says that he learns nothing of another's submission except that its names are proposed. Commit b7e3a17 closed the same leak in the streets' ids.
- What it did: the reply to `streets/register` gave each submission's streets one `added_at`, to the millisecond, and Zinc Way another. The table prints only the day, so it takes reading the reply.

**3. An area with many numbered streets loses its Streets page.**
- Input: paste County Road 1 to County Road 2100 into an area, 1,000 at a time, and open that area.
- Right answer: the list. The app accepted every street, and README.md says that an area of 5,000 is tested.
- What it did: the page said "Something went wrong", since `streets/register` gave 507, over its memory limit. That page is the only place to record, retire or download the area's streets, so the registrar can't undo it. 2,000 County Roads still open. A city grid fails too: NW, NE, SW and SE, with 1st to 199th, and Street, Avenue, Court, Terrace and Place, which is 3,980 streets.

**4. A leading zero hides a duplicate if the number is over 999.**
- Input: record County Road 1200, and propose County Road 01200.
- Right answer: it's refused as a duplicate, as Road 0100 is beside Road 100. NOTES.md says that leading zeros are ignored, and rule 4 that no duplicate joins a list, whoever consents.
- What it did: it showed a one-letter clash, and after consent listed both.

### For the owner to decide

I saw each of these. They follow from choices or limits that README.md or NOTES.md gives.

1. **Should "Approve ready names" warn of an earlier objection?** A dispatcher objects to Pine Road beside Vine Street. Ann withdraws it, and adds Pine Road again as a choice, which starts with no answers. It's ready once another dispatcher consents, or with no dispatcher at all if Vine Street has been retired. Its own page says "A dispatcher objected then", but the submission's page and the list don't, so the registrar approves it unwarned.
2. **Should a street that's recorded again need consent beside a name that was approved while it was off the list?** With Oak Lane waiting for dispatch, the registrar retired Oak Road, approved Oak Lane and recorded Oak Road again. Both are listed, and no dispatcher answered. Correcting a spelling opens the same gap.
3. **Should more names that sound the same go to a dispatcher?** These pairs are all clear: Phillips Road and Filips Road, 1000 Road and One Thousand Road, OakRoad and Oak Lane, North Green and Green, Avenue A and A Avenue, and NW Highway and West Road, though N.W. Highway clashes with West Road.
4. **Is North E Street the same name as North East Street?** It's refused as a duplicate, so a town that has both can't list both. E Street only clashes with East Street.
5. **Are limits for each account enough, when anyone may join?** Beside 5,000 streets, each account that made 500 costly proposals added nearly a second to a dispatcher's desk. With 14 such accounts, it took 12 seconds to load.
