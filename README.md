# Support Reply Assembler

This page is for a hosting company's support agents. When a customer writes in with three problems,
three pasted answers would have her sign in three times. The page merges saved **fixes** into one
numbered reply for her plan and control panel, and leaves the restarts for last.

The library of fixes and one customer's **ticket** are kept in the browser, the same in every tab,
and nothing is sent anywhere. The plans, the 16 stock fixes and the menus are **samples for an
imaginary host**, and haven't been checked against the real cPanel, Plesk or DirectAdmin. Plans and
menus are changed in the source.

## Making a reply

The page is written in Stet, whose pages are experimental. Run `stet run --watch` in this folder,
and open http://127.0.0.1:8080. A first visit shows a sample ticket.

1. Press **New reply**. Type the name `Ana` and the domain `ana.example`, and choose **Business**
   and **Plesk**. If you paste her message, the page suggests fixes.
2. Press **+** beside "Raise the PHP memory limit" and then "Allow larger uploads", or drag them in.
3. Check the preview. Each fix is a colored track, a bridge is a merged step, and the right margin
   has the screen that she's on. Point at a chosen fix to pick out its steps.
4. Press **Copy reply**, which copies this letter:

```text
Hi Ana,

Thanks for getting in touch. I’ve put these fixes into one list, so you can do them in one go:

- Raise the PHP memory limit (steps 4, 6, 9–10)
- Allow larger uploads (steps 5–6, 9, 11)

1. Sign in to your client area.
2. Click “Open Plesk”. It opens in a new tab.
3. On your domain’s card, open “PHP”.
4. Set “memory_limit” to 512M, the most that Business allows.
5. Set “upload_max_filesize” and “post_max_size” to 256M.
6. Click “Apply”. This takes you back to the panel’s home.

Nearly there. I’ve saved the restarts for last:

7. Close the Plesk tab to return to your client area.
8. Click “Services” in the top bar.
9. Click “Restart” beside PHP, and wait for it to show “Running”.
10. Open ana.example in a private window, and check that all is well.
11. Try your upload again.

If anything looks different, reply with the step’s number and I’ll take it from there.

The support team
```

You can write your own fixes with **New fix**, and **Export** the library for a colleague. Save this
as `fixes.json` and press **Import**, and "Force HTTPS" joins the library:

```json
{"fixes": [{
  "id": "https",
  "title": "Force HTTPS",
  "needs": ["certificate"],
  "steps": [
    {"step": {"text": "Turn on “Redirect to HTTPS” for {domain}.", "screen": "ssl"}},
    {"step": {"text": "Open {domain}, and look for the padlock."}}
  ]
}]}
```

## What is proved, and what is only tested

In the rules below, **Proved:** marks the rest of its bullet as proved for any fixes, plan and
panel. Most of those rules say which steps a reply has, in what order, and how they're numbered.
It's also proved that making a reply always finishes and never panics. The proofs about the copied
text and Only this hold whenever that work finishes, and the proofs take each panel's menus as
given.

**Every other rule is only tested.** That includes all that the page draws or saves, the words of
the steps and the letter, and that Reorder ever finds an order and applies it. It also includes what
the page hands to the proved rules: that the reply is made from the plan, panel and fixes on the
screen, that the letter which is copied or warned of is the one shown, that every save is checked
for a loop, and that the versions agreed to are those asked about or opened.

Most merging is tested on generated fixes that agree on their order and never come back to a screen,
with links and without. The stock fixes repeat no shareable step in the combinations tried.
Generated fixes that share a switch are always warned of if she'd work with it off. Sleeping tabs
are tried in Chromium alone.

## The rules

A step may be marked **shareable**, and as a restart that can or can't wait.

### Which fixes are in a reply

- **Proved:** A fix on the ticket is left out just when her plan lacks it, it has left the library,
  none of its steps apply to her, or it needs a fix that isn't in the reply. Every step comes from a
  fix that's in the reply, or is navigation for her own panel.
- The agent is told about a fix that's left out, and the customer isn't. The flag gives the fix's
  own plan or lack of steps first, and otherwise its first unmet need.
- **Proved:** The ticket lists every chosen fix in its place, whatever the library holds, and
  reordering loses none.
- A fix that has left the library has the title that it was added under, or "A fix" if none was
  recorded, and rejoins the reply if it comes back. Deleting a fix takes it off the current ticket.
- Undo after New reply asks before it replaces a ticket that has been begun since.

### Order, screens and restarts

- **Proved:** Each fix has all of its steps for her plan and panel, in its own order.
- **Proved:** Every step begins on the screen where the previous one ended, and that's the screen
  that it asks for, if any. She's only sent somewhere for a step that asks for that screen, by a
  shortest way. She starts signed out, and once signed in, stays so.
- **Proved:** If a fix has two steps in a row on one screen, such as a change and its Save, she
  stays on that screen between them, though she may do other fixes' steps there. That holds with
  "Any screen" steps between the two, but not with a restart that can wait.
- **Proved:** From the first restart that can wait, the only work left is such restarts, and steps
  that some fix has after one, which go to the end with it.
- **Proved:** A restart that can't wait follows its fix's previous step, with only navigation and
  other such restarts between.

### Merging

- Two steps are the same if their lines, screens and kind match. **Proved:** Ending on the screen
  where a step begins is the same as ending on "The same screen", however it was saved or imported.
- **Proved:** A step, even a restart, is done once for several fixes only if it's the same in each,
  and each marks it shareable.
- **Proved:** When a shareable step is done, it counts for every fix that has it next. A fix may be
  passed over if it would then have to stay on that screen or restart at once, or if it's waiting
  for another fix.
- **Proved:** If a shareable step is the last of all the fixes that have come to it, it waits for
  the rest that have it. It needn't if it's a restart that can't wait, finishes work on a screen, or
  holds a fix back.
- A shareable step is repeated if merging it would break an order or a link, put work after the
  restarts, delay a restart that can't wait, or leave a screen half done. Fixes that agree on their
  order repeat one only if every order would, counting before and after the gathered restarts
  separately, and not counting restarts that can't wait.

### Links between fixes

A fix can name others that it **goes after**, and others that it **needs**. In a file, those are its
optional `after` and `needs`, each a list of ids. A fix also goes after what it needs.

- **Proved:** If B goes after A, both are in the reply and the links make no loop, no step is done
  for B until A's steps are done. The exceptions are a shareable step that both have, and A's steps
  from its first restart that can wait.
- Those exceptions hold nothing back, and only direct links count. A step that does hold a fix back
  is done before the gathered restarts, even if a third fix repeats it after them.
- The ticket and the letter's list keep the agent's order, and the page says "Goes after “A”."
- Adding a fix adds its missing needs just before it, and theirs, even through fixes already on the
  ticket. A fix that isn't on her plan brings nothing. Nor does moving a fix, or editing its needs.
- A save or an import that would leave a loop is refused whole, and the page names one loop.
  **Proved:** The check finds a loop just when there is one, the fixes that it names make a loop,
  and a change that it refuses leaves the library as it was.
- The question before a delete names the fixes that need this one directly. A link to a missing fix
  is kept, and works again if that fix returns.
- Three stock fixes go after others. A library that was saved earlier gets that by Restore stock.

### Overtaking

One fix can turn a switch such as Safe mode off while another still needs it on. Nothing marks a
step as a switch, so the steps keep their order, and the page warns.

- A fix is **overtaken** when it has begun, and a step is done for other fixes alone that has the
  words and screen of one of its remaining steps, but not of its next. Restarts and "Any screen"
  steps overtake nothing. **Proved:** The list of warnings has every overtaken fix, with the first
  step that overtakes it, and nothing else.
- A warning stands above the letter that's shown: "Check step 12. It’s done for another fix before
  “A” is ready for it." It isn't copied, and blocks nothing.

### Reorder

- The agent's order is a preference. With up to eight fixes, counting any that her plan leaves out,
  the page offers another order if it finds one with fewer steps.
- **Proved:** An offered order has the same fixes, saves the steps that it says, and has no
  overtaken fix.

### Only this

When a reply has two or more fixes, **Only this** beside one narrows the letter to that fix, in the
preview, Plain text and Copy reply. The page says "Showing only “A”." It keeps and names what A
needs, and what those need, but not what A only goes after.

- **Proved:** The narrowed letter is for the same customer, keeps the proved rules of any reply, and
  has the picked fix. Any other fix in it comes from the whole reply, in that order, and is needed
  by a fix in the letter. A fix with no needs is alone.
- It reads as if the other fixes had never been chosen, and follows changes to the customer, the
  sign-off and the fix. Each track keeps its color. The comparison with pasting and Reorder are
  hidden. The ticket's list, notes, flags and count of fixes left out are the whole reply's.
- Other tabs show the whole reply. **Proved:** Only this and Show all never touch the browser's
  storage.
- The whole reply comes back, and stays, on **Show all**, New reply or a reload, when this fix is
  left out, and when any tab adds or removes a fix. Moving a fix doesn't bring it back, and nor does
  another fix's being left out. **Proved:** It's only narrowed while the fix is in the reply, and
  the ticket has the same fixes as when it was picked.
- A tab wakes whole if the agent went to another address and back, or if the browser froze it and
  told the page so, as Chromium does. One that was only hidden stays narrowed.

### Lines and the copied text

- A step keeps its lines, apart from blank ones, and a title is sent on one line. A line ends at a
  line feed or a carriage return. Any other spacing, indentation included, is tidied.
- **Proved:** Copy reply can only copy a letter's text. Its lines that begin with a digit or a space
  are the reply's steps, with every line of each once and in order. A step's first line follows its
  number, counting from 1, and the others are indented by four spaces. The lines that begin with a
  dash are its fixes, and each one's "(steps 4–5, 7)" names just its steps. The agent's note and
  signature come below, and may have such lines of their own.

### Blanks

- Blanks such as `{plan}` are filled in titles and steps, even after `$` or `%`, and never in the
  closing note.
- Any other run of letters in braces, such as `{Domain}`, is sent as written. Unless it follows `$`
  or `%`, it's named in the editor, and beside the chosen fix if it's in this reply. That blocks
  nothing.
- `{domain}` is her bare domain, though the field keeps what was typed. It's trimmed, and loses a
  leading scheme such as "https://", then everything from the first `/`, `:`, `?` or `#`, then one
  leading "www.". Capitals make no difference to that, and are kept. If nothing is left, it's "your
  domain".

### Editing and importing

- **Proved:** No two fixes in the library share an id. Loading and importing check that too.
- Opening a fix and saving it unchanged changes no reply. A reused step brings its first copy's
  plans. The page asks before a reload loses a half-written fix.
- An import is all or nothing. It's refused for an unknown field, or a null where a list or a switch
  should be, and the page names the first such field.
- If the browser refuses a save, a delete, an import or Restore stock, the page says so, and the
  library, the ticket and the editor stay as they were.

### Replace

- Import and Restore stock ask before they replace the agent's version of a fix. The editor asks if
  another tab has saved that fix since it was opened. If another tab saves a version that would be
  lost while the question is open, nothing is saved yet, and the page asks again about all that
  would now be replaced.
- **Proved:** A save is told which versions the agent has agreed to lose, and overwrites no others.

## Limits

- A reply needn't be the shortest possible. The search for an order without a repeat gives up after
  500 moves, which four fixes can use up. Where one repeat can't be avoided, or fixes disagree on
  their order, it may repeat more steps than it had to.
- "Shareable" and "Any screen" are taken at their word. **She may be sent away before a Save that's
  marked "Any screen".** A Save that keeps only one file's change shouldn't be shareable, and no
  step signs her out.
- Nothing tells a Save from a later check, so a restart that can wait may part a Save from its
  change.
- A fix doesn't keep other work out across several screens, unless that work goes after it. So she
  may do an unlinked fix's steps while "Turn off a broken plugin" has Safe mode on.
- The overtaking rule misses a switch that two fixes word differently, put on different screens, or
  mark as a restart or "Any screen". It may also name a harmless step, such as a Save that both
  have. Its warning gives a title with the blanks unfilled.
- An address with a user name isn't understood, so "https://user:pass@maya.example" is sent as
  "user".
- A tab that's suspended without being told may wake narrowed.
- In the editor, a link must be picked from the list.
- Damaged storage, or a crash just after a save, can lose work.
- Long or tangled fixes can make typing slow. A reply with a chain of 100 linked fixes took under a
  second in an optimized test, 200 took about nine, and 500 hadn't finished in eight minutes.

## Working on the code

`stet test` runs the tests, some of them in Chromium, and `--scripts` adds test/sleeping_tab.py,
which needs python3. `stet prove` proves the claims, and `stet release` writes the site to
site/dist.

The code is in site/src. Start at reply.stet, whose claims hold for every reply, or at app.stet for
the page. Its state is in desk (the ticket), catalog (the library) and shelf (dragging). The host is
in screens, site_map, customers and stock, and lemmas are in proofs/.

Tests are filed by subject, and share helpers.tests. Every page test of two tabs is in
two_tabs.tests, and readme.tests runs the examples above.

| Subject | Modules, with their .tests |
|-|-|
| Which fixes are in a reply | tickets, fixes, finding, desk, and choosing.tests |
| Order and merging | steps, routes, and procedure, which tests turns, schedule and batch |
| Links, overtaking, Reorder, Only this | links, overtaking, ordering, narrowing |
| Lines, copied text, blanks | wording, letter, and blanks.tests |
| The preview | letter_view, savings |
| Editing, importing, Replace | editor, drafts, transfers, catalog, library, and replacing, which two_tabs tests |

The page uses Stet's look, icons, sortable, uploads, dialog, toasts, tabs, menus, tooltips and
MultiSelect. It leaves out panes, since its three columns have to stack on a narrow screen;
shortcuts, since its few commands each have a button in view; and data_table and tree_view, since
the library's rows have to be dragged into another list. diff_view would show merged and moved steps
as deletions and additions, so the tracks explain them instead.
