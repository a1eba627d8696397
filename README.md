# Support Reply Assembler

A page for a hosting company's support agents. It merges several saved fixes into one numbered
reply, so that a customer with three problems signs in once and does the restarts at the end.

1. Choose her plan and control panel. Paste her message to get suggested fixes.
2. Drag fixes from the library into the reply, or press **+**. Their order is a preference, and the
   page offers another if it finds one with fewer steps (it looks for up to eight fixes).
3. Check the preview. Each fix is a colored track, a bridge is a merged step, and the right margin
   has the screen that she's on. Point at a chosen fix to pick out its steps.
4. Press **Copy reply**, which copies plain text without those notes.
5. If one problem is still there, press **Only this** beside its fix to send just that one again.

You can write and edit fixes, and export the library for a colleague. The library and one ticket
are kept in the browser, the same in every tab, and nothing is sent anywhere. The plans, the 16
stock fixes and the panels' menus are **samples for an imaginary host**, and haven't been checked
against the real cPanel, Plesk or DirectAdmin. Plans and menus are changed in the source.

It's written in Stet, whose pages are experimental.

    stet run --watch    # serves the page
    stet test           # runs the tests, some of them in Chromium. --scripts adds those in test/
    stet prove          # proves the claims
    stet release        # writes the site to site/dist

## The rules

**Proved** for any fixes, plan and panel, as claims on the `Reply` that the page draws and copies
(reply.stet, with its terms in procedure.stet, visits.stet, waits.stet and links.stet). Making a
reply always finishes, and never panics.

- Each fix has all of its steps for her plan and panel, in its own order.
- A fix that her plan lacks has no step in the reply. Every step either comes from a chosen fix on
  her plan, or is navigation for her own panel.
- Every other fix on the ticket is in the reply, unless it has left the library, none of its steps
  apply to her, or it needs a fix that isn't in the reply.
- No fix is in a reply without everything that it needs.
- She never does a fix ahead of one that it goes after, as long as the links make no loop. The two
  exceptions are under "Links between fixes".
- Every step begins on the screen where the previous one ended, which is the screen that the step
  asks for, if it asks for one. She starts signed out, and once signed in, stays so.
- She's only sent somewhere for a step that asks for that screen, and her panel has no shorter way
  there. That's for each trip, so the reply as a whole may not be the shortest possible.
- If a fix has two steps in a row on one screen, such as a change and its Save, she stays on that
  screen between them, though she may do other fixes' steps there. That holds with "Any screen"
  steps between the two, but not with a restart that can wait. **A Save that's itself marked "Any
  screen" isn't covered,** so she may be sent away before it.
- A step is done once for several fixes only if it's the same in each, and each marks it shareable.
- A step that ends on the screen where it begins is the same as one that ends on "The same screen",
  however it was saved or imported.
- Shareable steps are merged. Only these two cases of that are proved, and others are tested:
  - When one is done, it counts for every fix that has it next. A fix may be passed over if it would
    then have to stay on that screen or restart at once, or if it's waiting for another fix.
  - If it's the last step of all the fixes that have come to it, it waits for the rest that have it.
    It needn't if it's a restart that can't wait, finishes work on a screen, or holds a fix back.
- From the first restart that can wait, all the work that's left is such restarts, and steps that
  some fix has after one.
- A restart that can't wait follows its fix's previous step, with only navigation and other such
  restarts between.

**Proved of the copied text** (letter.stet, runs.stet and app.stet), whenever writing it finishes.

- The Copy button can only copy a letter's text. That it's the letter on the screen is tested.
- The lines that begin with a digit or a space are the reply's steps, with every line of each once
  and in order. A step's first line follows its number, counting from 1, and the others are indented
  by four spaces, so they can't be taken for steps. The lines that begin with a dash are its fixes.
  The agent's note and signature come below them, and may have such lines of their own.
- Each fix's "(steps 4–5, 7)" names all of its steps, and no others.

**Proved of the ticket and the library** (tickets.stet, ordering.stet, library.stet and links.stet).

- The ticket's list has every chosen fix in its place, whatever the library holds, and reordering
  loses none of them.
- An order that's offered has the same fixes, and saves the steps that it says. No fix is overtaken
  in it.
- No two fixes in the library share an id. That's also checked when a library is loaded or imported.
- The check for a loop of links finds one just when there is one, and names fixes that make a loop.
  A change that's refused for a loop leaves the library as it was.
- A save or an import is told which versions of fixes the agent has agreed to lose, and overwrites
  no others.

**Proved of the warnings** (overtaking.stet). The list that they're drawn from has every overtaken
fix in a reply, with the first step that overtakes it, and nothing else.

**Proved of a letter narrowed by Only this** (narrowing.stet and desk.stet), whenever making it
finishes. The rules above for a reply and its text hold for it too.

- It's for the same customer, and has the fix that was picked. Any other fix in it comes from the
  whole reply, in that order, and is needed by a fix in the letter. A fix with no needs is alone.
- It's only narrowed while that fix is in the reply, and the ticket has the same fixes as when Only
  this was pressed.
- Only this and Show all never touch the browser's storage, where the ticket is kept.

**Only tested:**

- All other merging. Generated fixes that agree on their order, and never come back to a screen, do
  each shareable step at most once before the restarts and once after, within the limit on repeats
  below. They're tried with links and without. That doesn't count restarts that can't wait. The
  stock fixes repeat no shareable step in the combinations that were tried.
- Which fixes are added along with another, and where they go.
- The words themselves: filling in the blanks, finding her bare domain, tidying a saved step without
  losing a line, and the letter's greeting, heading and ending. The proofs take each panel's menus
  in site_map.stet as given.
- That opening a fix and saving it unchanged changes no reply.
- That the reply is made from the plan, the panel and the fixes that the page shows.
- That a shorter order is ever found, and that Reorder puts the fixes in the order that was offered.
- That the page draws the warnings of overtaken fixes, for the letter that's shown. Generated fixes
  that share a switch are always warned of if she'd do their work with it off.
- That the versions agreed to are those that the question named, or that the editor opened. Also
  that the page asks again if another would be overwritten, and otherwise saves.
- That every save and import is checked for a loop, and that one which the browser refuses changes
  nothing.
- That the page shows and copies the narrowed letter, and that the whole reply stays once it's back.
  Tabs that sleep are tried in Chromium alone, by test/sleeping_tab.py.
- All that's drawn or saved: the flag on a fix that's left out, the "Goes after" notes, the preview,
  the tracks, the counts, the suggestions, the warnings about blanks, and the editor.

## Links between fixes

In the editor, a fix can name others that it **goes after**, and others that it **needs**.

- If B goes after A and both are in the reply, no step is done for B until A's steps are done. A
  shareable step that both have neither waits nor holds anything back. Nor do A's restarts that can
  wait, and its steps after the first of those, hold anything back. Only direct links count.
- The ticket and the letter's list keep the agent's order, and the page says "Goes after “A”."
- If B needs A, it goes after A, and is left out unless A is in the reply. The flag gives B's own
  plan or lack of steps first, and otherwise its first unmet need.
- Adding B adds what it needs, and what those need, just before it. A fix that isn't on her plan
  brings nothing with it. The question before a delete names the fixes that need this one.
- A save or an import that would leave a loop of links is refused whole, and names the fixes in it.
- A link to a fix that isn't in the library is kept, and works again if that fix returns. In a file,
  links are a fix's optional `after` and `needs`, each a list of ids.
- Three stock fixes go after others. A library that was saved earlier gets that by Restore stock.

## When one fix overtakes another

One fix can turn a switch such as Safe mode off while another still needs it on. Nothing marks a
step as a switch, so the steps keep their order, and the page warns by one rule.

- A fix is **overtaken** when it has begun, and a step is done for other fixes alone that has the
  words and screen of one of its remaining steps, but not of its next. Restarts and "Any screen"
  steps overtake nothing.
- Above the letter, the page names the first such step for each overtaken fix: "Check step 12. It’s
  done for another fix before “A” is ready for it." That describes the letter that's shown, narrowed
  or whole. It isn't copied, and blocks nothing.
- Reorder never offers an order in which a fix is overtaken.
- **The rule only compares words and screens.** It misses a switch that two fixes word differently,
  put on different screens, or mark as a restart or "Any screen". It may also name a harmless step,
  such as a Save that both fixes have.

## Sending just one fix

When a reply has two or more fixes, each of them has an **Only this** button, which narrows the
letter to that fix. The preview, Plain text and Copy reply all give the narrowed letter.

- It's a letter of its own, as if the other fixes had never been chosen, and it follows changes to
  the customer, the sign-off and the fix. Above it, the page says "Showing only “A”."
- **A fix that needs others keeps them,** and what those need, since no fix is sent without its
  needs. The page names them. A fix that it only goes after isn't kept.
- Each track keeps its color. The comparison with pasting and the offer to reorder are hidden. The
  ticket's list, its notes and flags, and the count of fixes left out are those of the whole reply.
- The whole reply comes back on **Show all**, on New reply, on a reload, when this fix comes to be
  left out, and when a fix is added to the ticket or removed from it, in any tab. It then stays
  whole. Moving a fix doesn't bring it back, and nor does another fix's being left out.
- A tab that has slept comes back whole, whether the agent went to another address and back, or the
  browser froze it and told the page so, as Chromium does. One that was only hidden stays narrowed.
- Narrowing changes nothing on the ticket and isn't saved, so other tabs show the whole reply.

## Her domain

`{domain}` is filled with the bare domain, in steps and titles. The field keeps what was typed.

1. It's trimmed, and a leading scheme such as "https://" is dropped.
2. Everything from the first /, :, ? or # is dropped.
3. One leading "www." is dropped.

Capitals make no difference to that, and are kept. If nothing is left, it's "your domain".

## Limits

- **Fixes that agree on their order repeat a shareable step only if every order without a repeat
  would part a change from its Save, or from its restart that can't wait, or put a fix ahead of one
  that it goes after.** That goes for the steps before the gathered restarts, and separately for the
  rest, and it's tested as described above. The search for an order without a repeat gives up after
  500 moves, and four fixes can be enough for that.
- A reply needn't be the shortest possible. Where one repeat can't be avoided, or fixes disagree on
  their order, it may repeat more steps than it had to.
- A restart that can wait may stand between two steps on a screen, since nothing tells a Save from a
  later check. The second step then goes to the end with the restart.
- A fix doesn't keep other work out across several screens, unless that work goes after it. So she
  may do an unlinked fix's steps while "Turn off a broken plugin" has Safe mode on.
- "Shareable" and "Any screen" are taken at their word. A Save that keeps only one file's change
  shouldn't be shareable, and no step signs her out.
- Blanks are filled even after $ or %, and never in the closing note. Indentation is tidied.
- A link must be picked from the list. A reused step brings its first copy's plans.
- An import is all or nothing.
- Damaged storage, or a crash just after a save, can lose work.
- Long or tangled fixes can make typing slow, and a reply with hundreds of linked fixes is slow to
  make. A chain of 100 took under a second in an optimized test, 200 took about nine, and 500 hadn't
  finished in eight minutes.

## Where the brief was silent

- A fix's order comes first, so the steps after a restart that can wait go to the end with it.
- A shareable step is repeated if merging it would break an order, put work after the restarts,
  delay a restart that can't wait, or leave a screen half done.
- A step that holds another fix back is done before the gathered restarts, even if it's a last check
  that a third fix repeats after them.
- Adding a fix follows its needs through fixes that are already on the ticket, and adds what those
  lack. Moving a fix, or editing its needs, adds nothing.
- The question before a delete names only the fixes that need this one directly. If a change would
  make several loops, the page names one of them.
- A step keeps its lines, apart from blank ones, and a title is sent on one line. A line ends at a
  line feed or a carriage return, and any other spacing, indentation included, is tidied. Steps
  count as the same if their lines then match.
- Blanks are filled in the letter's titles and steps. Any other run of letters in braces, such as
  `{Domain}`, is sent as written. Unless it follows % or $, it's named in the editor, and beside the
  chosen fix if it's in this reply. That warning blocks nothing.
- A restart is merged only if it's marked shareable, like any other step.
- A step such as "reload your site" can be marked as working from any screen.
- The page asks before Undo replaces a ticket that has been begun since, before a Save replaces what
  another tab has saved to the same fix, and before a reload loses a half-written fix.
- Replace never overwrites a version of a fix that the agent wasn't asked about. If another tab has
  saved one since the question opened, nothing is saved yet, and the page asks again, naming all
  that would now be replaced. That goes for Import and Restore stock, and the editor asks again too.
- An import is refused whole if it has an unknown field, or a null where a list or a switch should
  be, and the page names the first such field.
- If the browser refuses a save, a delete, an import or Restore stock, the page says so, and the
  library, the ticket and the editor stay as they were.
- The agent is told about a fix that's left out, and the customer isn't.
- A fix that has left the library keeps its place on the ticket, flagged as left out, and rejoins the
  reply if it comes back. It has the title that it was added under, or "A fix" if the ticket didn't
  record one. Deleting a fix takes it off the current ticket.

## The code, in site/src

| | |
|-|-|
| The host | screens, site_map, customers, stock |
| Making a reply | steps, fixes, links, routes, visits, waits, batch, schedule, turns, procedure, reply, letter, runs, wording, positions |
| Lemmas | proofs/, with a file for each module that needs them |
| Other rules | tickets, library, drafts, finding, ordering, overtaking, narrowing, tracks |
| State | desk (the ticket), catalog (the library), shelf (searching and dragging) |
| Views | app, and the rest |

The page uses Stet's look, icons, sortable, uploads, dialog, toasts, tabs, menus, tooltips and
MultiSelect. It leaves out panes, since its three columns have to stack on a narrow screen;
shortcuts, since its few commands each have a button in view; and data_table and tree_view, since
the library's rows have to be dragged into another list. diff_view would show merged and moved
steps as deletions and additions, so the tracks explain them instead.
