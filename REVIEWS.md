# Reviews

## 2027-01-08, at 228e0e6

Two small bugs. Neither loses saved work, and no proved rule was broken.

Tried on the built page in Chromium:

- 938 generated libraries and tickets, with links, odd text and missing fixes. Each copied letter was
  checked against the preview and a separate reading of the rules, as were 829 narrowed letters and
  104 offered reorders.
- Dragging, the keyboard, the editor, a phone's width, and doing things twice. Two tabs, with one
  hidden, frozen or left and come back to. Replacing fixes by import and Restore stock, Undo, full
  and damaged storage, 16 odd or broken files, and a library of 500 fixes.

Tried in tests that aren't committed: every set of stock fixes on every plan, each in one random
order and panel, and none repeats a shareable step. Also 1.2 million generated sets that agree on
their order, including some that come back to a screen, against a search of every order.

### Bugs, worst first

**1. A narrowed letter outlasts New reply, if its tab was asleep.**

- Input: on a first visit, press Only this beside "Allow larger uploads". Go to another address in
  that tab. In a second tab press New reply, type the name Ana, choose Business, and add the memory,
  uploads, certificate and Redis fixes. In the first tab press the browser's Back, and Copy reply.
- Right answer: Ana's whole reply of 15 steps. README.md says that the whole reply comes back on New
  reply, and when a fix is added or removed in any tab, and that it then stays whole.
- What it did: it still said "Showing only “Allow larger uploads”.", and copied "Hi Ana," with that
  fix's 10 steps alone, though nobody had narrowed her reply.
- It's the same if Chromium freezes the first tab, or if the second only adds "Purge the CDN cache"
  and removes it again. A tab that's merely hidden gets it right.

**2. A shareable step isn't merged with its own copy, if a file says that it ends where it begins.**

- Input: import the file below, and press New reply. Write a fix B. Remove its blank step, pick
  "Back up." from Reuse a shareable step, and add "Add the job." on Scheduled jobs. Add A and B.

  ```
  {"fixes":[{"id":"a","title":"A","steps":[
   {"step":{"text":"Back up.","screen":"backups","leads_to":"backups","is_shareable":true}},
   {"step":{"text":"Edit the file.","screen":"files"}}]}]}
  ```

- Right answer: 10 steps, with one backup. Both fixes have it first, and the editor says that
  shareable steps merge "if their words, screens and kind match".
- What it did: 11 steps, with "4. Back up." and "5. Back up." Opening A and saving it unchanged
  gives 10. The reverse happens too: two imported fixes that share such a step stop sharing it once
  either is saved unchanged.

### For the owner to decide

Each of these was seen, and may be as you want it.

1. **A shareable Save that works from any screen is parted from its change.** A is "Set x." on PHP
   settings, B is "Add y." on DNS records, and each ends with the shareable "Click Save." on Any
   screen. She sets x, goes to DNS records, adds y and saves once, so x is never saved. Nothing warns
   the agent. Should the editor?
2. **Some commands can't be sent as written, and nothing warns of it.** A shell's `ping ${domain}`
   reaches her as `ping $a.example`, though `${HOME}` is left alone. Indentation is removed, so
   `server:` above an indented `port: 80` is no longer the same YAML.
3. **Only this can send more than one fix.** For a fix that needs the certificate, she's told to
   renew that again, in a letter worded for several fixes. The page and README.md say so, but the
   ticket says that the other fixes' steps go.
4. **A blank in the closing note is neither filled nor warned of.** "See {domain}" is sent as it is.
5. **A title that's typed into Needs, but not picked from the list, is dropped.** It stays in the
   field, and Save fix says "Saved" without the link. A cue that's typed in the same way is kept.
6. **Damaged storage.** A ticket that can't be read becomes Maya's sample without a word. A library
   that can't be read is warned of, but after the next save the warning goes, and the page offers no
   way to get the old text back.
7. **Typing can be slow.** With eight fixes of 8 to 25 steps, each key in Domain took 0.7 to 2 s.
   With a chain of 200 needs, a reload took 15 s, and each key in Name 11 s.
8. **The search for an order without a repeat can give up on just four fixes,** with 28 steps
   between them, where README.md says "a large tangle". That left an avoidable repeat in 19 of 40,000
   sets of two to six fixes, and in none of the sets of shorter fixes.

These limits are already decided, and are as README.md gives them: a restart that can wait parts a
change from a Save that follows it, an unlinked fix is done while Safe mode is on, and a chain of
"goes after" doesn't hold across a fix that isn't in the reply.
