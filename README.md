# Street Name Approval

A town's street name registry. It catches new names that look or sound like existing ones, and puts them before the emergency dispatchers.

- **Developers** see a name's clashes as they type it, propose it, and follow it to a decision. They can submit a whole development at once, with second and third choices for each street, and print the letter for its plat.
- **Dispatchers** consent or object to each clash. They see the two spellings and Soundex codes side by side, and can have both names read aloud.
- **The registrar** keeps each dispatch area's list of streets, appoints the dispatchers, and makes the final decision. They can approve all of a submission's ready names in one step.

NOTES.md has the rules, and the choices that were made where SPEC.md is silent.

## How names are read

Only the abbreviations listed in src/names/vocabulary.stet are known. Each means the same at the start, in the middle or at the end of a name, so Ave A duplicates Avenue A. Any other is read as an ordinary word.

**St matches both Street and Saint, and Dr both Drive and Doctor,** wherever they stand. So names that differ only in those words are duplicates. (For a Soundex code or a one-letter difference, they're said as Street and Drive among a name's endings, and as Saint and Doctor elsewhere.)

Before a name, NW, N.W., N W, Northwest, North West and North-West are one direction, and the name is also tried without it. If both names have a direction there, the directions don't count toward how they sound.

A lone N, S, E or W that's followed only by one ending, and perhaps a last direction, is tried both as the letter and as the direction. So N Park clashes with North Park, and E Street with East Street, but neither pair is a duplicate. Before two or more endings it's only a direction, so N Park Road duplicates North Park Road and is clear of A Street.

After a name, endings and directions are ignored in any order, so Oak North Road clashes with Oak Road North and with Oak Lane.

Initials and route numbers are read both with their gaps and without, so U.S. Hwy 1 duplicates US Highway 1, and Route66 duplicates Rte 66. But a gap between two digits makes a different name, so Road 1.5 only clashes with Road 15.

The check has three limits:
- **Words that are run together aren't split.** So OakRoad doesn't clash with Oak Lane, nor StJohn Road with Saint John Road.
- **Numbers over 999 aren't compared as they're said.** So 1000 Road doesn't clash with One Thousand Road.
- **A two-part direction that's the whole name has slightly different clashes in each spelling.** N.W. Highway may be W Highway, so it clashes with West Road, and its duplicate NW Highway doesn't. N.E. Avenue East likewise has clashes that N.E. Avenue E lacks.

## Starting it

    ADMIN_EMAIL=you@example.com ADMIN_PASSWORD=a-long-password stet run --watch

Open http://127.0.0.1:8081 and sign in with those details, which make you the registrar. Add an area under Streets, paste in its streets, and invite a dispatcher under People. Developers create their own accounts. `stet run` prints the mail that it would send, and needs Node 22.15 or later.

To check a change, run `stet prove --thorough` and `stet test --thorough --scripts`. The scripts use Chromium and Python 3. After a change to the layout, also run `stet test src/submission_files.tests src/ready_names.tests --browser --only phone`, which tries the submissions' screens on phones and tablets.

## What's proved

Each proof is about calls that return, and takes Stet's store and sign-in at their word.

### About names

These are in src/names/, mostly in promises.stet. A *stem* is a form in which a name is compared, such as the name without its ending.

- Whether two names duplicate or resemble each other is the same with the names swapped.
- A name duplicates itself. Two names that have the same letters and digits, once case, accents, punctuation and spaces are taken out, always resemble each other. They're duplicates if neither has a gap between two digits, or if they come out the same when only those gaps are kept. That the right gaps are kept, and that they tell names apart, is only tested.
- Two names resemble each other if what's left of them, without the directions and The at the front or the directions and endings at the back, has the same letters, is one letter apart or shares a Soundex code. This is proved from the typed text, for any name that has an ordinary word. It leaves out names such as Park Lane and North Road, which have only endings, directions or The.
- They also resemble each other if they're one letter apart once abbreviations or numbers are written out. This is proved only for a name that's any directions or The, then ordinary words, then any endings.
- For every name, two stems that have no leading direction make a clash if they share a code, are spelled the same or are one letter apart.
- Nothing but a duplicate, a name that would be one without its gaps between digits, a shared code or a close spelling is a clash. If both names have a leading direction, a code that includes one doesn't count.
- A word's Soundex code follows the US National Archives' rules. Two spellings are one letter apart exactly when a letter is changed, added or dropped.
- The shortcut that finds a list's look-alikes finds just those that trying every pair would, each once. The one that finds a proposal's clashes gives just the names that trying each would. That it's given the right area's streets is only tested.
- No name has more than 73 stems.

These proofs take as given the word lists, the splitting of text into plain words, and the spelling of numbers. They don't say which other stems a name has, which of those count as having a direction, or that unrelated names are told apart.

### About every change

These are proved for every mutation, and src/state.stet also checks them at each change.

- No street joins a list that has a duplicate of it, whether it's recorded or approved. No new proposal duplicates a street or an open proposal in its area, and no street is recorded that duplicates an open proposal there. Duplicates that an earlier release saved are kept.
- A proposal is never approved if it duplicates a street in its area, or resembles one without consent to that very pair. That goes by the list at the moment of approval, and holds for a name in a submission as for any other.
- A proposal is never approved while a dispatcher objects to it beside a street that it resembles, whether that street is listed or retired.
- Consent means that at least one dispatcher has answered, and none objects.
- Only a dispatcher answers, in their own name, on someone else's open proposal, and only about a street that it resembles. If that street is retired, only a dispatcher who still objects can answer. Nobody changes another's answer.
- Only a registrar changes the areas, the lists or someone else's name, or decides on a proposal, and never on their own. No area is removed.
- Only a developer proposes, and only its developer withdraws a proposal.
- A street or a proposal never changes its name or its area. A decision is final, and an approved name joins the list.
- A name is never approved for a planned street that has another approved name, or while a better choice for that street is open. No reserve is answered.
- An approval leaves none of its planned street's choices open, and a name only closes as not needed if its planned street has an approved one.
- Only a developer submits, in their own name, and only they add choices. A submission never changes, and nor does a choice's rank or planned street.
- History is never rewritten, and it grows whenever a proposal is made or closed, or an answer changes. A retired street leaves a record of who retired it.
- A proposal's plans and history are saved under its own developer. A new release also checks that of the rows that were saved before it.

### About particular calls

- Two similar proposals in an area can't be approved one after the other with no answer from a dispatcher (src/safety.stet).
- Retiring the street that a dispatcher objected about doesn't let the name be approved (src/safety.stet).
- Whatever else is saved, approving a name fails if its planned street has an approved name or a better open choice (src/safety.stet).
- "Approve ready names" approves no name that isn't in the list that the page sent, and never two that resemble each other. That the page sends just the names that it showed is only tested.
- Its reply reports as approved just the names that it approved. It queues one mail with those names for the submission's developer, or none if there are none, and no mail for any single name. How the page and the mail word that is only tested.
- The check against the list never holds up a new name that has every consent it needs, and the search for objections finds just those that stand.
- An answer is saved as it was given, for the pair that it named and no other.
- Each query and mutation opens plans, history and submissions only if its own caller is their developer, a dispatcher or a registrar. src/main.stet lists the twelve that open any, and no other code can.
- A desk carries at most 50 clashes for any one name.
- A developer's desk, table of proposals and earlier attempts list only their own proposals, and they can't open another's case file. Nor can they list or open another's submission, or get its letter.

## What's only checked at run time

A new street never takes a retired one's id, and so never gets its consents. No developer adds a proposal once they have 500 that are open or were made in the past day. A new choice ranks after its planned street's earlier ones, and isn't added once that street has had a name approved or has three open. A change that broke any of these would be refused.

## What's only tested

- The lists of endings, abbreviations and directions, and how accents, punctuation, initials and numerals are read. So that Ave A duplicates Avenue A is only tested, as is that N Park clashes with North Park, and that unrelated names don't clash.
- That valid requests are accepted, that each query shows the right clashes, what the history says, and which of its entries are marked as the developer's. src/histories.tests compares drawn histories with a plain model. They have two areas, two developers and two dispatchers, and they record, retire, propose, submit, add choices, answer, comment, approve names alone and from a list, reject, withdraw, change roles and restart.
- That a submission's names are saved in the order that they were typed, which faults a refusal points out, when a history says that a name became current, that reserves are on no desk, which look-alikes a choice is shown, and what the letter says.
- Which names "Approve ready names" lists, that it approves every listed name that it can, in order and with the note, and the reasons that it gives for the rest.
- That a developer can't tell who made another's proposal, what dispatchers ruled on it, or whether it's in a submission. Nor is it proved that no count or refusal hints at its plans or history. src/access.tests plays scenes that differ only in such a secret, and compares the replies.
- That the server starts on data that two earlier releases saved (src/old_data/), and how it shows the duplicates, objections and histories there.
- Several people acting at once, old screens, lost replies, crashes, the mail, an area of 5,000 streets, a submission of 150 names, and 50 approvals in one step.
- The limit on a developer's comments, and that officials can still work after one developer has made all the costly proposals that they may (test/flood.py).
- What the page shows. Nothing about it is proved, and reading aloud and the print dialog, which are the browser's own, aren't tested either.

A street that the registrar records as already existing needs no consent, so the registrar is trusted with the list. Soundex is rough, too. It misses some pairs that sound alike, such as Phillips and Filips.

## The code

Start at src/state.stet and src/rules.stet, which have the data and its rules. src/access.stet says who may do what, src/names/ compares names, and src/turns.stet has a planned street's choices take turns. An approval is checked and saved in src/decisions.stet, whether it's made alone or by src/ready_names.stet. Most other files in src/ export what the screens in site/src/ call.

The page uses Stet's look, data tables, dialogs, menus, toasts, drafts and icons. It leaves out diff_view, which marks changed words and lines where a clash needs single letters, and combobox, since a town's few areas fit a plain select. The desk's columns aren't tabs, so that all three stay in view. The letter and the ready names are plain lists, since a data table is either paged or draws only the rows in view. A street's three choices are labeled fields, which leaves nothing for sortable to do.

## Putting it online
Stet's pages are experimental, and `stet doc KNOWN.pages` lists their known bugs.

For a hosting service, run `stet release --verify --target x86_64-linux-gnu` and then `stet deploy docker`, which adds a Dockerfile and out/backup. Ship everything in out/, and give it these settings. `stet doc DEPLOY BACKUPS` has the rest.
- HOST=0.0.0.0 serves other machines, and PORT is 8080 by default. HOSTS lists the names that people call it by, separated by commas, such as notes.example.com or a router's nas.lan or nas.fritz.box. The server refuses any other, apart from an address or a local name such as localhost.
- STET_BEHIND_PROXY=https says that a proxy in front of it handles TLS. With no proxy, as on a local network, set it to `none`. Passwords and cookies then travel unencrypted.
- DATA is the folder that it saves in, which has to be on a disk that lasts. After the first start, set DATA_THERE=1, so that it won't start empty if that disk is missing. Back it up with `out/backup --from FOLDER --to NEW_FOLDER`, and never with cp.
- ADMIN_EMAIL and ADMIN_PASSWORD add a registrar, who can demote or disable any other. Without them the server starts with nobody in charge. Use an address that's yours, since its mail can reset the password. If no registrar can sign in, a new address adds another.
- SMTP is the mail relay's HOST:PORT, and SMTP_LOGIN is user:password@HOST if it needs a login. MAIL_FROM is the sender's address, and SITE_URL is where a mail's links lead.
