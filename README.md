# Street Name Approval

Two streets that sound alike can send an ambulance to the wrong door. This web app is a town's registry of street names. It catches a new name that looks or sounds like a street in the same dispatch area, which it calls a *clash*, and holds that name until an emergency dispatcher has consented. An exact duplicate is always refused.

Three kinds of people sign in to it.
- **Developers** see a name's clashes as they type it, propose it, and follow it to a decision. They can also submit a whole development at once, with second and third choices for each street, and print the letter for its plat. Anyone may create an account, and is then a developer.
- **Dispatchers** consent or object to each clash. They see the two spellings side by side with their Soundex codes, which stand for how a word sounds, and can have both names read aloud.
- **The registrar** keeps each dispatch area's list of streets, and makes the final decision on each name, or on all of a submission's ready names in one step. A registrar also invites dispatchers and other registrars, and can change someone's role.

SPEC.md is the owner's brief, and NOTES.md has the rules that this page doesn't give.

## Running it

You need Stet, and Node 22.15 or later. Run this in the project's folder:

    ADMIN_EMAIL=you@example.com ADMIN_PASSWORD=a-long-password stet run

The app is then at http://127.0.0.1:8080, and that email address and password make you the registrar. It saves the town in the folder data/, and prints each mail in the terminal instead of sending it.

### From an empty town to an approved name

In this example you play all three people in turn. To sign out, use the menu under your name at the top of the page.

1. **List a street.** Sign in as `you@example.com` with `a-long-password`. Under Streets, type `Riverside` and press "Add area". Open Riverside, press "Record streets", type `Vine Street` and press "Record 1 street".
2. **Invite a dispatcher.** Under People, press "Invite someone". Enter `Dee` and `dee@example.com`, leave the role as dispatcher, and press "Invite". The terminal prints a link, which you'll need in step 5. Sign out.
3. **Join as a developer.** Press "Create an account", enter `ann@example.com`, `Ann` and `a-long-password`, and press "Join". Type the code that the terminal prints, and press "Join" again.
4. **Propose a name that clashes.** Under Propose, type `Pine Road` as the street's name. The page says "One letter from Vine Street". Enter `Mill Quarter` as the development and `By the weir` as where it will run, and press "Propose this name". It's now "With dispatch", and can't be approved yet.
5. **Consent to the clash.** Open the link from step 2, without its quotation marks. Enter `a-long-password`, press "Set password" and "Sign in with it", and sign in as `dee@example.com`. Your desk says "1 clash to answer". Press "Consent", and sign out.
6. **Approve the name.** Sign in as `you@example.com` again. Pine Road is on your desk, under "Ready for a decision". Open it, and press "Approve" and then "Approve it". The page says "It was added to the list for Riverside.", and the terminal prints Ann's mail.

## What's proved

What Stet's compiler proves holds for every input, and not just for the cases that a test tries. The main thing that it proves here is that no name is approved without a dispatcher's consent to each of its clashes.

The proofs are about the server, and nothing about the page is proved. They take Stet's store and sign-in at their word, and don't say that a call will finish or that a valid request is accepted.

They also go by the app's own test of whether two names duplicate or resemble each other. That test is only partly proved, as the next list says, and a pair that it misses needs no consent. "Limits" and "How names are read", below, give some such pairs.

### About names

Most of these are in src/names/promises.stet. A *stem* is a form in which a name is compared, such as the name without its ending.

- Whether two names duplicate or resemble each other is the same with the names swapped.
- Two names that have the same letters and digits always resemble each other. They're duplicates unless they differ in a gap between two digits, as Road 1.5 and Road 15 do.
- Set aside the directions and The at the front of two names, and the directions and endings at the back. If what's left is the same, is one letter apart or shares a Soundex code, the names resemble each other. This leaves out names such as Park Lane and North Road, which have only endings, directions or The.
- They also resemble each other if what's left is one letter apart once abbreviations and numbers are written out. This is proved only if it has no ending, direction, The, Mt or Ft in it, and no direction follows it.
- Any two names resemble each other if they have stems without a leading direction that are the same, are one letter apart or share a code.
- Nothing else is a clash: two names that resemble each other are duplicates, differ only in gaps between digits, or have stems that are spelled alike, are the same once their ordinals are made cardinal, or share a code. If both begin with a direction, its sound doesn't count.
- A word's Soundex code follows the US National Archives' rules. Two spellings are one letter apart exactly when a letter is changed, added or dropped.
- The quick searches for a list's look-alikes and a proposal's clashes find just what comparing every pair would. That they're given the right area's streets is only tested, and so are counting what they find and naming a proposal's clashes.
- Beside each street, the Streets page is sent the first three others in its list that resemble it, or all of them if there are fewer. They come in the order in which the list is sent, each once. That recorded streets are sent oldest first is only tested.
- No name has more than 73 stems.

These proofs start from a name's words, once case, accents and punctuation are taken out. How that's done, where its gaps are found, how numbers are spelled and matched with their ordinals, and what's in the word lists are only tested. So are which other stems a name has, which of them count as having a direction, and that unrelated names are told apart.

### About every change

These are proved for every change that the server can make, and the server also checks them as it runs.

- No street joins a list that has a duplicate of it, whether it's recorded or approved. No new proposal duplicates a street or an open proposal in its area, and no street is recorded that duplicates an open proposal there. Duplicates that an earlier release saved are kept.
- A proposal is never approved if it resembles a street in its area without consent to that very pair. That goes by the list at the moment of approval, and holds for a name in a submission too.
- Consent means that at least one dispatcher has answered, and none objects.
- A proposal is never approved while a dispatcher objects to it beside a street that it resembles, whether that street is listed or retired. The objection holds up only that proposal, so a name that's withdrawn and proposed again starts without it.
- Only a dispatcher answers, in their own name, on someone else's open proposal, and only about a street that it resembles. If that street is retired, only a dispatcher who still objects can answer. Nobody changes another's answer.
- Only a registrar approves or rejects a proposal, and never one of their own.
- Only a registrar changes the areas, their lists, or the name that another person goes by. No area is removed.
- Only a developer proposes, and only its developer withdraws a proposal.
- A street or a proposal never changes its name or its area. A decision is final, and an approved name joins the list.
- A planned street never gets a second approved name, or one while a better choice for it is open. No dispatcher answers on a name that's in reserve.
- An approval closes its planned street's other open choices. A name closes as "Not needed" only if its planned street has an approved name.
- Only a developer submits, in their own name, and only they add choices. A submission never changes, and nor does a choice's rank or planned street.
- History is never rewritten, and it grows whenever a proposal is made or closed, or an answer changes. A retired street leaves a record of who retired it.
- A proposal's plans and history are saved as its own developer's private data. A new release also checks that of what was saved before it.

These go by the role that a person has at the time. That only a registrar can give someone a role is only tested.

### About particular calls

The first three are in src/safety.stet.

- Two similar proposals in an area can't be approved one straight after the other with no answer from a dispatcher.
- Retiring the street that a dispatcher objected about doesn't let that proposal be approved.
- Whatever else is saved, approving a name fails if its planned street has an approved name or a better open choice.
- "Approve ready names" approves only names in the list that the page sent, and never two that resemble each other. That the page sends just the names that it showed is only tested.
- Its reply gives as approved just the names that it approved. It asks for one mail with those names to the submission's developer, or for none if there are none. That the mail is then sent to them, and what it and the page say, is only tested.
- Comparing a name with its area's list never holds it up if it's no duplicate and has every consent that it needs. The search for objections finds just those that stand.
- A dispatcher's consent or objection is saved as it was given, for that pair of names and no other. That their reason is saved with it is only tested.
- A proposal's plans and history, and a submission's development and locations, are opened only for their developer, a dispatcher or a registrar. src/main.stet lists the twelve calls that open them. That no other reply gives away who proposed a name, or which names belong together, isn't proved.
- A developer's desk, table of proposals and earlier attempts list only their own proposals. They can't open another's proposal, list or open another's submission, or get its letter.
- A desk offers at most 50 clashes to answer for any one name.

## What's only checked at run time

A new street never takes a retired one's id, and so never gets its consents. No developer adds a proposal once they have 500 that are open or were made in the past day. A new choice ranks after its planned street's earlier ones, and isn't added once that street has had a name approved or has three open. A change that broke any of these would be refused.

## What's only tested

- **Reading names.** Tests cover the lists of endings, abbreviations and directions, and how accents, punctuation, initials and numerals are read. So it's only tested that Ave A duplicates Avenue A, that N Park clashes with North Park and 5 Avenue with Fifth Avenue, and that unrelated names don't clash.
- **Everyday work.** Tests check that valid requests are accepted, that each query shows the right clashes, what a history says, and which of its entries are marked as the developer's. src/histories.tests compares random runs of the server with a simple model. Those have two areas, two developers and two dispatchers, and they record, retire, propose, submit, add choices, answer, comment, approve names alone and from a list, reject, withdraw, change roles and restart.
- **Submissions.** Tests check that a submission's names are saved in the order that they were typed, which faults a refusal points out, when a history says that a name became current, that reserves are on no desk, which look-alikes a choice is shown, and what the letter says.
- **Approving ready names.** Tests check which names are listed, that every listed name is approved if it can be, in order and with the note, and the reasons that are given for the rest.
- **Privacy.** It's only tested that a developer can't tell who made another's proposal, what dispatchers ruled on it, or whether it's in a submission, and that no count or refusal hints at its plans or history. src/access.tests plays scenes that differ only in such a secret, and compares the replies. One secret is which names were approved together, and when, and by whom.
- **Saved towns.** Tests start the server on the towns that three earlier releases saved, in src/old_data/, and check how it shows their duplicates, objections and histories.
- **Bad luck.** Tests try several people acting at once, old screens, lost replies and crashes, and they read the mail.
- **Size.** Tests try an area of 5,000 streets, a submission of 150 names, and 50 approvals in one step. test/alike_streets.py checks that a list of 5,000 streets is sent within ten seconds, however alike they are. Other tests check the limit on a developer's comments, and test/flood.py checks that officials can still work after one developer has made all the costly proposals that they may.
- **Clicks on a clash that has moved.** Tests check that a click isn't saved for a clash that has just taken another's place. The page sees to that, in site/src/clash_watch.stet, since the server can't tell what was on the screen.
- **The page.** Tests read back what it shows, and one follows the example above. Reading aloud and the print dialog are the browser's own, and aren't tested.

## Limits

- A street that the registrar records as already existing needs no consent, so the registrar is trusted with the list.
- Soundex is rough. It misses some pairs that sound alike, such as Phillips and Filips. The next section ends with the check's other limits.
- A developer is sent only the day on which a street was approved, and not who approved it. That day is in UTC, so an approval on an American evening shows them the next day. Every other day is the reader's own.
- A developer who watches the list as names arrive may still guess which came from one submission, as they may if few were approved that day.
- Stet's web pages are experimental, and have been tried mostly in Chromium.

## How names are read

Two names are *duplicates* if they differ only in case, spacing, punctuation, accents, abbreviations or numerals. So N. 5th St duplicates North Fifth Street, and S Park Road duplicates Spark Road. A duplicate of a street in the same area is always refused.

Two names *resemble* each other, or *clash*, if without their endings they're the same, are one letter apart (changed, added or dropped), or have the same Soundex code. So Oak Lane clashes with Oak Road, and needs a dispatcher's consent.

Only the endings and abbreviations that src/names/vocabulary.stet lists are known. An abbreviation means the same at the start, in the middle or at the end of a name, so Ave A duplicates Avenue A. Any other is read as an ordinary word.

**St matches both Street and Saint, and Dr both Drive and Doctor,** wherever they stand. So names that differ only in those words are duplicates. (For a Soundex code or a one-letter difference, they're said as Street and Drive among a name's endings, and as Saint and Doctor elsewhere.)

Before a name, NW, N.W., N W, Northwest, North West and North-West are one direction, and the name is also tried without it. If both names have a direction there, the directions don't count toward how they sound.

A lone N, S, E or W that's followed only by one ending, and perhaps a last direction, is tried both as the letter and as the direction. So N Park clashes with North Park, and E Street with East Street, but neither pair is a duplicate. Before two or more endings it's only a direction, so N Park Road duplicates North Park Road and is clear of A Street.

A road that's lettered N, S, E or W is tried without a direction before it, as any other is, so North Highway W clashes with Highway W.

After a name, endings and directions are ignored in any order, so Oak North Road clashes with Oak Road North and with Oak Lane, and Key West Road with Kay Lane.

Initials and route numbers are read both with their gaps and without, so U.S. Hwy 1 duplicates US Highway 1, and Route66 duplicates Rte 66. But a gap between two digits makes a different name, so Road 1.5 only clashes with Road 15.

A number clashes with its ordinal, and doesn't duplicate it. So W 42 St needs consent beside West 42nd Street, and 2d St beside Second Street. Leading zeros are mostly ignored, so Road 1.05 duplicates Road 1.5.

The check has these limits:
- **Words that are run together aren't split.** So OakRoad doesn't clash with Oak Lane, nor StJohn Road with Saint John Road.
- **An ending that's split in two isn't known.** So Oak By-Pass is clear of Oak Road.
- **Numbers over 999 aren't compared as they're said.** So 1000 Road doesn't clash with One Thousand Road.
- **A leading zero may leave only a clash.** So County Road 01200 isn't a duplicate of County Road 1200, nor Road 00.5 of Road 0.5.
- **A road's letter isn't told from a last direction.** So Avenue N duplicates Avenue North.
- **A two-part direction that's the whole name has slightly different clashes in each spelling.** N.W. Highway may be W Highway, so it clashes with West Road, and its duplicate NW Highway doesn't. N.E. Avenue East likewise has clashes that N.E. Avenue E lacks.

## Working on the code

Add `--watch` to `stet run` to see your edits as you save them, at http://127.0.0.1:8081.

To check a change, run `stet prove --thorough` and `stet test --thorough --scripts`. The scripts use Chromium and Python 3. After a change to the layout, also run `stet test src/submission_files.tests src/ready_names.tests --browser --only phone`, which tries the submissions' screens on phones and tablets, and `stet test src/changing_clashes.tests --browser`, which moves clashes under a real pointer.

- src/state.stet has what's saved, and is the place to start. The files beside it hold its indexes, its lookups and its list of rules, and src/rules.stet has the test behind each rule.
- src/access.stet says who may do what.
- src/names/ compares names. There, reading.stet lays out the ways in which a name is read, and likeness.stet says when two names clash. directory.stet tries one name against a list quickly, and look_alikes.stet compares a whole list with itself.
- src/decisions.stet checks and saves an approval, whether it's made alone or by src/ready_names.stet. src/turns.stet has a planned street's choices take turns.
- Most other files in src/ export what the screens in site/src/ call.

The page uses Stet's look, data tables, dialogs, menus, toasts, drafts and icons. It leaves out diff_view, which marks changed words and lines where a clash needs single letters, and combobox, since a town's few areas fit a plain select. The desk's columns aren't tabs, so that all three stay in view. The letter and the ready names are plain lists, since a data table is either paged or draws only the rows in view. A street's three choices are labeled fields, which leaves nothing for sortable to do.

## Putting it online

For a hosting service, run `stet release --verify --target x86_64-linux-gnu` and then `stet deploy docker`, which adds a Dockerfile and out/backup. Ship everything in out/, and give it these settings.
- HOST=0.0.0.0 serves other machines, and PORT is 8080 by default. HOSTS lists the names that people call it by, separated by commas, such as notes.example.com or a router's nas.lan or nas.fritz.box. The server refuses any other, apart from an address or a local name such as localhost.
- STET_BEHIND_PROXY=https says that a proxy in front of it handles TLS. With no proxy, as on a local network, set it to `none`. Passwords and cookies then travel unencrypted.
- DATA is the folder that it saves in, which has to be on a disk that lasts. After the first start, set DATA_THERE=1, so that it won't start empty if that disk is missing. Back it up with `out/backup --from FOLDER --to NEW_FOLDER`, and never with cp.
- ADMIN_EMAIL and ADMIN_PASSWORD add a registrar, who can demote or disable any other. Without them the server starts with nobody in charge. Use an address that's yours, since its mail can reset the password. If no registrar can sign in, a new address adds another.
- SMTP is the mail relay's HOST:PORT, and SMTP_LOGIN is user:password@HOST if it needs a login. MAIL_FROM is the sender's address, and SITE_URL is where a mail's links lead.
