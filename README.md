# Support Reply Assembler

A page for a hosting company's support agents. It merges several saved fixes into one numbered
reply, so that a customer with three problems signs in once and does the restarts at the end.

1. Choose her plan and control panel. Paste her message to get suggested fixes.
2. Drag fixes from the library into the reply, or press **+**. Their order is a preference, and the
   page offers another if it finds one with fewer steps (it looks for up to eight fixes).
3. Check the preview. Each fix is a colored track, a bridge is a merged step, and the right margin
   has the screen that she's on. Point at a chosen fix to pick out its steps.
4. Press **Copy reply**, which copies plain text without those notes.

You can write and edit fixes, and export the library for a colleague. The library and one ticket
are kept in the browser, the same in every tab, and nothing is sent anywhere. The plans, the 16
stock fixes and the panels' menus are **samples for an imaginary host**, and haven't been checked
against the real cPanel, Plesk or DirectAdmin. Plans and menus are changed in the source.

It's written in Stet, whose pages are experimental.

    stet run --watch    # serves the page
    stet test           # runs the tests, some of them in Chromium
    stet prove          # proves the claims
    stet release        # writes the site to site/dist

## The rules

**Proved** for any fixes, plan and panel, as claims on the `Reply` that the page draws and copies
(reply.stet and fixes.stet). That assembling always finishes is only tested.

- Each fix has all of its steps for her plan and panel, in its own order.
- A step is done once for several fixes only if it's the same in each, and each marks it shareable.
- Every step begins on the screen where the previous one ended, which is the screen that the step
  asks for, if it asks for one. She starts signed out, and once signed in, stays so.
- A fix that her plan lacks has no step in the reply. Every other chosen fix is in it, unless none
  of its steps apply to her.

**Only tested:**

- Navigation follows the panel's links, by a shortest route from each step to the next. Every pair
  of screens is tried on every panel. The reply as a whole may not be the shortest possible.
- Restarts that can wait come after the other work. One that can't wait follows its fix's previous
  step, with only navigation and other such restarts between. Both are tried on generated fixes.
- Shareable steps do get merged. The stock fixes repeat none in the combinations that were tried.
- The flag on a fix that's left out, the filled-in blanks, the letter's text, the tracks, the
  counts, the suggestions, the editor and saving.

## Where the brief was silent

- A fix's order comes first. So the steps after a restart that can wait go to the end with it, and
  a shareable step is repeated if merging it would break an order or put work after the restarts.
- A restart is merged only if it's marked shareable, like any other step.
- A step such as "reload your site" can be marked as working from any screen.
- The agent is told about a fix that's left out, and the customer isn't.

## The code, in site/src

| | |
|-|-|
| The host | screens, site_map, customers, stock |
| Making a reply | steps, fixes, routes, schedule, procedure, reply, letter |
| Other rules | tickets, library, drafts, finding, ordering, tracks |
| State | desk (the ticket), catalog (the library), shelf (searching and dragging) |
| Views | app, and the rest |

The page uses Stet's look, icons, sortable, uploads, dialog, toasts, tabs, menus, tooltips and
MultiSelect. It leaves out panes, since its three columns have to stack on a narrow screen;
shortcuts, since its few commands each have a button in view; and data_table and tree_view, since
the library's rows have to be dragged into another list. diff_view would show merged and moved
steps as deletions and additions, so the tracks explain them instead.
