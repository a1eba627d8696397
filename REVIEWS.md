# Reviews

## 2027-01-08, at 228e0e6

Two small bugs. Neither loses saved work, and no proved rule was broken.

Tried on the built page in Chromium:

- 938 generated libraries and tickets, with links, odd text and missing fixes. Each copied letter was
  checked against the preview and a separate reading of the rules, as were 829 narrowed letters and
  104 offered reorders.
- Dragging, the keyboard, the editor, a phone's width, and doing things twice. Two tabs, with one
  hidden, frozen or left and come back to. Replacing fixes by import and Restore stock, Undo, full
  and damaged storage, 16 odd or broken files, and a library of 500 fixes.

Tried in tests that aren't committed: every set of stock fixes on every plan, each in one random
order and panel, and none repeats a shareable step. Also 1.2 million generated sets that agree on
their order, including some that come back to a screen, against a search of every order.

### Bugs, worst first

**1. A narrowed letter outlasts New reply, if its tab was asleep.**

- Input: on a first visit, press Only this beside "Allow larger uploads". Go to another address in
  that tab. In a second tab press New reply, type the name Ana, choose Business, and add the memory,
  uploads, certificate and Redis fixes. In the first tab press the browser's Back, and Copy reply.
- Right answer: Ana's whole reply of 15 steps. README.md says that the whole reply comes back on New
  reply, and when a fix is added or removed in any tab, and that it then stays whole.
- What it did: it still said "Showing only “Allow larger uploads”.", and copied "Hi Ana," with that
  fix's 10 steps alone, though nobody had narrowed her reply.
- It's the same if Chromium freezes the first tab, or if the second only adds "Purge the CDN cache"
  and removes it again. A tab that's merely hidden gets it right.

**2. A shareable step isn't merged with its own copy, if a file says that it ends where it begins.**

- Input: import the file below, and press New reply. Write a fix B. Remove its blank step, pick
  "Back up." from Reuse a shareable step, and add "Add the job." on Scheduled jobs. Add A and B.

  ```
  {"fixes":[{"id":"a","title":"A","steps":[
   {"step":{"text":"Back up.","screen":"backups","leads_to":"backups","is_shareable":true}},
   {"step":{"text":"Edit the file.","screen":"files"}}]}]}
  ```

- Right answer: 10 steps, with one backup. Both fixes have it first, and the editor says that
  shareable steps merge "if their words, screens and kind match".
- What it did: 11 steps, with "4. Back up." and "5. Back up." Opening A and saving it unchanged
  gives 10. The reverse happens too: two imported fixes that share such a step stop sharing it once
  either is saved unchanged.

### For the owner to decide

Each of these was seen, and may be as you want it.

1. **A shareable Save that works from any screen is parted from its change.** A is "Set x." on PHP
   settings, B is "Add y." on DNS records, and each ends with the shareable "Click Save." on Any
   screen. She sets x, goes to DNS records, adds y and saves once, so x is never saved. Nothing warns
   the agent. Should the editor?
2. **Some commands can't be sent as written, and nothing warns of it.** A shell's `ping ${domain}`
   reaches her as `ping $a.example`, though `${HOME}` is left alone. Indentation is removed, so
   `server:` above an indented `port: 80` is no longer the same YAML.
3. **Only this can send more than one fix.** For a fix that needs the certificate, she's told to
   renew that again, in a letter worded for several fixes. The page and README.md say so, but the
   ticket says that the other fixes' steps go.
4. **A blank in the closing note is neither filled nor warned of.** "See {domain}" is sent as it is.
5. **A title that's typed into Needs, but not picked from the list, is dropped.** It stays in the
   field, and Save fix says "Saved" without the link. A cue that's typed in the same way is kept.
6. **Damaged storage.** A ticket that can't be read becomes Maya's sample without a word. A library
   that can't be read is warned of, but after the next save the warning goes, and the page offers no
   way to get the old text back.
7. **Typing can be slow.** With eight fixes of 8 to 25 steps, each key in Domain took 0.7 to 2 s.
   With a chain of 200 needs, a reload took 15 s, and each key in Name 11 s.
8. **The search for an order without a repeat can give up on just four fixes,** with 28 steps
   between them, where README.md says "a large tangle". That left an avoidable repeat in 19 of 40,000
   sets of two to six fixes, and in none of the sets of shorter fixes.

These limits are already decided, and are as README.md gives them: a restart that can wait parts a
change from a Save that follows it, an unlinked fix is done while Safe mode is on, and a chain of
"goes after" doesn't hold across a fix that isn't in the reply.

## 2027-01-08, at febac98

A second review of the same code, which looked where the first didn't. It found one small bug, which
loses a saved edit but takes two tabs. No proved rule was broken. The first review's bugs and
questions are still open, and aren't repeated here.

Tried on the built page in Chromium:

- 1,260 random actions across two tabs, on 28 generated libraries: adding a fix with its needs, the
  Add button on a flag, removing, narrowing, deleting, importing, and editing and moving steps. After
  each, both tabs and the saved library agreed with a separate model of the rules.
- Questions left open while another tab saves, two questions at once, double clicks, and Back or
  Escape over a half-written fix. Touch, an input method, short windows and copying by hand.
- A killed browser, blocked storage, a message too large to store, and a ticket that's refused while
  another tab goes on. A refused ticket is always warned of, and didn't overwrite the other tab's.
- Twelve odd files, such as one with repeated keys, an empty id or a byte order mark, and an export
  with odd text, which came back the same. With 300 fixes, a key in the editor took 0.03 s. With a
  message of 1 MB, a key in Name took 1.3 s.
- Fixes that are each right alone, but get in each other's way within the proved rules.

### Bugs

**1. Replace overwrites a fix that its question didn't name, if another tab saved it meanwhile.**

- Input: on a first visit, change a step of "Purge the CDN cache", and delete "Add PHP workers".
  Press Restore stock, and leave its question open. In a second tab press Restore stock and Replace,
  change step 1 of "Add PHP workers" to "My new words.", and save. In the first tab press Replace.
- Right answer: "My new words." is kept, or the page asks about that fix too. The question was
  "Replace your version of 1 fix?", and named only "Purge the CDN cache". The page asks before any
  other import or save replaces the agent's version of a fix.
- What it did: it said "Saved 2 fixes.", and "Add PHP workers" had its stock words again. There's no
  Undo. Import does the same, to any of the file's fixes that the library lacked when it asked.

### For the owner to decide

Each of these was seen, and may be as you want it. All begin with a new reply, on Starter with
cPanel, and the page warns of none of them.

1. **One fix can turn Safe mode off under another, and Reorder can bring that about.** Write a fix
   that turns Safe mode on, restores a folder on Files, and turns it off, with nothing shareable. Add
   it, and then "Turn off a broken plugin". That letter is right. Press "Reorder to save 2 steps",
   and she turns Safe mode on at 6 and again at 7, off at 12, restores the folder at 16, and turns it
   off again at 18. You've decided that a fix doesn't keep other work out across screens, but here
   it loses its own protection. Does that decision cover this?
2. **"Goes after" doesn't cure that if the switch is shareable.** A and B both have the shareable
   "Turn on maintenance mode." and "Turn maintenance mode off." on WordPress sites. Between them, A
   updates a plugin on WP plugins, and B converts tables on Databases. A ends with a check on any
   screen, and B goes after A. The mode goes on at 4 for both, and off at 9. She converts the tables
   at 13 with it off, and turns it off again at 15.
3. **Two files can be opened for one Save.** On Files, A is "Open .htaccess.", "Paste x." and the
   shareable "Click Save.", and B is the same with wp-config.php and y. She opens one, pastes, opens
   the other, pastes and saves once, so x is never saved. README.md allows other fixes' steps between
   a change and its Save. Should the editor say when a Save is safe to share?
4. **Another fix's "Any screen" step can come in the middle of a visit.** A is the reused "Expand the
   “Options” section.", "Note the limit." on PHP settings, and "Close your browser, and open it
   again." on any screen. On Business, add A and then "Raise the PHP memory limit". She closes her
   browser at 6, and sets the limit at 7 with no way back to that screen. No step can be marked as
   signing her out.
5. **The domain is sent as it's typed.** With "https://www.maya.example/shop" pasted in, the stock
   www fix tells her to point a CNAME record at that address. With none, a step's
   `https://{domain}/wp-admin` becomes "https://your domain/wp-admin".
6. **A colleague's new fix can't be imported alone.** An export has the whole library. So an agent
   who has edited a stock fix must either lose that edit or import nothing.
7. **A reused step takes the plans of its first copy.** If one fix has "Flush the cache." for Cloud
   VPS alone, and a later one has it for every plan, the menu offers it once, for Cloud VPS. The
   ticks show that, but if they're missed, the new fix is sent to Starter without that step.
8. **A crash just after "Saved" loses the fix.** It was gone when Chromium was killed a second after
   the save, and kept after ten seconds. `stet doc PAGES.saving` says that it can be up to a minute.
