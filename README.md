# Street Name Approval

A town's street name registry. It catches new names that look or sound like existing ones, and puts them before the emergency dispatchers.

- **Developers** see a name's clashes as they type it, propose it, and follow it to a decision.
- **Dispatchers** consent or object to each clash. They see the two spellings and Soundex codes side by side, and can have both names read aloud.
- **The registrar** keeps each dispatch area's list of streets, appoints the dispatchers, and makes the final decision.

NOTES.md has the rules, and the choices that were made where SPEC.md is silent.

## How names are read

Only the abbreviations listed in src/names/vocabulary.stet are known. Each means the same at the start, in the middle or at the end of a name, so Ave A duplicates Avenue A. Any other is read as an ordinary word.

**St matches both Street and Saint, and Dr both Drive and Doctor,** wherever they stand. So names that differ only in those words are duplicates. (For a Soundex code or a one-letter difference, they're said as Street and Drive among a name's endings, and as Saint and Doctor elsewhere.)

Before a name, NW, N.W., N W, Northwest, North West and North-West are one direction, and the name is also tried without it. If both names have a direction there, the directions don't count toward how they sound.

## Starting it

    ADMIN_EMAIL=you@example.com ADMIN_PASSWORD=a-long-password stet run --watch

Open http://127.0.0.1:8081 and sign in with those details, which make you the registrar. Add an area under Streets, paste in its streets, and invite a dispatcher under People. Developers create their own accounts. `stet run` prints the mail that it would send, and needs Node 22.15 or later.

To check a change, run `stet prove --thorough` and `stet test --thorough --scripts`. The scripts use Chromium and Python 3.

## What's proved

These hold for every mutation, and `State.rules` also checks them at each change. "Resembles" and "duplicate" mean what src/names/ says they do, which is only tested.

- No street joins a list that has a duplicate of it, whether it's recorded or approved, and no new proposal duplicates an open one in its area. Duplicates that an earlier release saved are kept.
- A proposal is never approved if it duplicates a street in its area, or resembles one without consent to that very pair. That goes by the list at the moment of approval.
- Consent means that at least one dispatcher has answered, and none objects.
- Only a dispatcher answers, in their own name, on someone else's open proposal.
- Only a registrar changes the areas and the lists, or decides on a proposal, and never on their own.
- Only a developer proposes, and only its developer withdraws a proposal.
- A street or a proposal never changes its name or its area. A decision is final, and an approved name joins the list.
- History is never rewritten, and a retired street leaves a record of who retired it.

These are proved of particular functions:

- Two similar proposals in an area can't be approved one after the other with no answer from a dispatcher (src/safety.stet).
- The check at approval never holds up a new name that has every consent it needs.
- Two spellings count as one letter apart exactly when a letter is changed, added or dropped.
- A proposal's plans and history can only be opened for its developer, a dispatcher or a registrar. That they're saved under the right developer, and that each query asks for the real caller, is only tested.

## What's only tested

- Soundex codes, endings, abbreviations, directions and numerals, and so which names duplicate or resemble each other.
- That the server starts on data that the first release saved (src/old_data/), and how it shows the duplicates there.
- That one developer's replies reveal nothing of another's plans, answers or comments.
- Two people acting at once, old screens, lost replies, crashes, the mail, and an area of 5,000 streets.
- What the page shows. Nothing about it is proved, and reading aloud, which uses the browser's own voices, isn't tested either.

A street that the registrar records as already existing needs no consent, so the registrar is trusted with the list. Soundex is rough, too. It misses some pairs that sound alike, such as Phillips and Filips.

## The code

Start at src/state.stet and src/rules.stet, which have the data and its rules. src/access.stet says who may do what, and src/names/ compares names. Most other files in src/ export what the screens in site/src/ call.

The page uses Stet's look, data tables, dialogs, menus, toasts and icons. It leaves out diff_view, which marks changed words and lines where a clash needs single letters, and combobox, since a town's few areas fit a plain select. The desk's columns aren't tabs, so that all three stay in view.

## Putting it online
Stet's pages are experimental, and `stet doc KNOWN.pages` lists their known bugs.

For a hosting service, run `stet release --verify --target x86_64-linux-gnu` and then `stet deploy docker`, which adds a Dockerfile and out/backup. Ship everything in out/, and give it these settings. `stet doc DEPLOY BACKUPS` has the rest.
- HOST=0.0.0.0 serves other machines, and PORT is 8080 by default. HOSTS lists the names that people call it by, separated by commas, such as notes.example.com or a router's nas.lan or nas.fritz.box. The server refuses any other, apart from an address or a local name such as localhost.
- STET_BEHIND_PROXY=https says that a proxy in front of it handles TLS. With no proxy, as on a local network, set it to `none`. Passwords and cookies then travel unencrypted.
- DATA is the folder that it saves in, which has to be on a disk that lasts. After the first start, set DATA_THERE=1, so that it won't start empty if that disk is missing. Back it up with `out/backup --from FOLDER --to NEW_FOLDER`, and never with cp.
- ADMIN_EMAIL and ADMIN_PASSWORD add a registrar, who can demote or disable any other. Without them the server starts with nobody in charge. Use an address that's yours, since its mail can reset the password. If no registrar can sign in, a new address adds another.
- SMTP is the mail relay's HOST:PORT, and SMTP_LOGIN is user:password@HOST if it needs a login. MAIL_FROM is the sender's address, and SITE_URL is where a mail's links lead.
