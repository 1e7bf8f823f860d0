# Notes

## Open questions
- **Is a duplicate refused across the whole town, or within a dispatch area?** Within an area, like every other check in the brief. The same name in another area is pointed out, and doesn't stop a proposal.
- **Is Oak Lane an exact duplicate of Oak Road?** No. It's a clash, so it needs a dispatcher's consent. Oak Rd. is a duplicate.
- **What if dispatchers disagree?** The objection wins, and only its author can lift it. If they've left, the name has to be proposed again.
- **Do streets that already exist need consent?** No. Towns have old look-alikes, and leaving one off the list would hide it from every later check. So the registrar is trusted to record only real streets, and to retire only those that are gone. The list shows who did either, and which streets resemble each other.
- **Does a dispatcher belong to an area?** No. Any dispatcher may answer a clash in any area.

## Rules that always hold
1. A proposed name that resembles a street in its area is never approved without a dispatcher's consent to that very pair of names. Consent to one clash counts for no other.
2. No name is approved while a dispatcher objects to one of its clashes.
3. A name is checked against the list as it is at the moment of approval. Of two similar proposals, the second to be approved needs consent to its clash with the first.
4. No area ever has two streets with the same name, whoever consents.
5. A name never changes or moves to another area once it's proposed or listed, so a consent can't come to mean something else.
6. Only a dispatcher answers a clash, only in their own name, and only while the proposal is open.
7. Only a registrar approves or rejects a name, or changes the areas and their lists.
8. Nobody answers or decides on their own proposal, even if their role has changed since they made it.
9. Only a developer proposes a name, in their own name, and only they can withdraw it.
10. A decision is final, and an approved name goes on its area's list at that moment.
11. A proposal's history is never rewritten, and no street leaves a list without a record of who retired it and why.
12. A developer never sees who made another's proposal, what it's for, or what was said about it.

| | Developer | Dispatcher | Registrar |
|-|-|-|-|
| Read the street lists, and check a name | yes | yes | yes |
| Read a proposal, and comment on it | their own | all | all |
| Propose a name, or withdraw their own | yes | | |
| Consent or object to a clash | | yes | |
| Approve or reject a name | | | yes |
| Keep the areas, the lists and the accounts | | | yes |

A visitor who hasn't signed in sees nothing.

## Other rules
- Whoever creates an account is a developer. A registrar invites dispatchers and other registrars, or changes someone's role.
- A name has up to 60 Latin letters, digits, spaces and the marks `- . ' &`.
- Case, spacing, punctuation, accents, abbreviations and numerals don't make a name different: `N. 5th St` duplicates `North Fifth Street`.
- Two names resemble each other if, without their endings, they're the same, one letter apart (changed, added or dropped), or have the same Soundex code. src/names/vocabulary.stet lists the endings.
- The check errs toward asking a dispatcher. It also tries a name without a direction or a leading The, and compares the spelling of whole names, so Oak Hill resembles Oak Mill.
- A misspelled street is retired and recorded again. Consents that were given against the old entry don't carry over.
- An area can be renamed, but not removed, and no two have the same name.
- An open proposal holds its exact name in its area. Until it closes, nobody else can propose that name, and the registrar can't record it as an existing street.
- Two similar open proposals don't block each other. Each is shown the other's name, and nothing else about it.
- A proposal can't be edited. Its developer corrects a detail in a comment, or withdraws it and proposes again. Comments close with the proposal.
- An objection needs a reason, which the developer sees. A dispatcher can change their own answer until the proposal closes.
- The registrar may reject any open proposal, even one that has every consent, and has to give a reason. A rejected or withdrawn name can be proposed again, and starts with no answers, but officials are shown the earlier attempt and whether a dispatcher objected.
- A developer gets an email when a dispatcher objects and when the registrar decides. Officials get none, and work from their desk.
- The registrar can paste up to 1,000 streets at a time. Duplicates and lines that aren't names are pointed out and skipped.
- A closed proposal shows the clashes that were answered, even if those streets have since been retired.
