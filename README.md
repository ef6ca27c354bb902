# From This Type to That

A reference for a library that you don't know yet. Paste its signatures, say what you have and what
you need, and the page draws the calls that lead from one to the other. It runs in the browser, and
keeps your work there. Three made-up libraries come with it.

- **Browse.** Click a type to see what makes it and what accepts it, including what it inherits.
  Green types are in your tray, violet ones are within reach, and orange ones are out of reach.
- **Follow** a function to add its result to your tray. It gets the arguments that the suggestion
  shows, if you have them all, and otherwise the newest things that fit. If several things would do,
  the tray lets you choose. Removing a thing removes what was made from it.
- **Take the suggestion** a call at a time or all at once, or copy it as code. Types can't tell
  which function you meant, so **avoid** one to get a way without it.
- **Name** a starting thing with the pencil beside it, so that the code fits your own program.
- **If there's no way,** you get up to three sets of missing inputs, any one of which would do.

Under "I have" and "and need", an option that's exactly what you typed comes first, and Enter chooses
it.

`/` goes to the search, and Ctrl+Z or ⌘Z undoes. In the editor, Tab indents and Escape leaves the
field.

It's written in Stet, whose pages are experimental, and it has only been tried in Chromium.

    stet run --watch    # serves it on port 8080
    stet prove          # proves the claims
    stet test           # needs Node 22.15 or later, and Chromium
    stet release        # writes the site to site/dist

## The notation

    open(name: FileName) -> File     # A comment becomes a note in the reference.
    Image.resize(Size) -> Image      # A method, which needs an Image too.
    new Canvas(Size)                 # A constructor.
    static Font.system() -> Font     # Needs no Font. Nor does Font::system or fonts.system.
    save(Image, quality?: Quality)   # An optional parameter, and no result.
    type File extends Reader, Writer
    try FileName, Size -> Image      # A question to offer above the map.

Each goes on one line. A type needs declaring only to give it parents or a note. Words such as `def`,
`fn` and `function` are ignored, and `:` will do for `->`. A line that can't be read, or that would
make a type its own ancestor, is reported and skipped.

A function that's marked `async` gives a Future of its result, as in `Future<Response>`. A result
that's already written as a Promise or a Future stays as it is, and so does no result.

The name before a function's last dot is the receiver's type, unless the line says `static`. One with
a small first letter and no brackets is that only if it's a written type (see below), anywhere in the
listing, or if the line lists `self` or `this`. Otherwise it's a module. **The limit is that a module
can't be told from a type of the same name,** so `datetime.now() -> datetime` has to say `static`.

Any method may list `self` or `this`, but `Self` isn't a type, so write the name. Any kind of space
is a plain one, and characters that can't be seen are ignored.

A parameter with a default, as in `sep: Text = ")"`, is optional. Inside its single or double quotes,
brackets, `#` and `//` are plain text. So is a backslash, which doesn't escape a quote. A line with a
quote that's never closed is skipped, but a comment may have any quotes.

## Generic types

    List<T>.first() -> T                        # T is a variable.
    def last[Item](items: list[Item]) -> Item   # So is Item.
    type Stack<T> extends List<T>               # Every such Stack has its List as a parent.
    find(name: FileName | None) -> Image?       # Takes a FileName, and gives an Optional<Image>.

A name is a **variable** on its line if it's listed after the function's name. So is a single capital
letter inside a type's brackets or before `[]`, unless the listing declares it, as in `type A`. A
generic function has to have each variable in something that it needs, and has to need or return one
type with all of them inside brackets. Optional parameters count for neither. A line that falls
short, or that has bounds, is reported and skipped. So is one that differs from an earlier function
only in its variables' names.

A **use** is a generic function with its variables filled in, and is followed, suggested and saved
like any function. A type is *written* if an accepted function or `type` line has it with no
variable, even inside brackets. A function that needs a type with all its variables in brackets has
a use for each matching type that's written, or that another use, a built-in step or a generic parent
brings in. If only its result is such a type, it has a use for each matching written type. Where two
lines give the same use, one without variables wins, and otherwise the earlier.

**The limit is that a variable stands only for a written type,** and never for `void` or `None`.
That goes for parents too. So `Query<T>.pages() -> Feed<List<T>>` turns a `Query<User>` into a
`Feed<List<User>>`, but `Feed<T>.next() -> T` can't be called on that unless some line has
`List<User>`. A line `type List<User>` is enough.

A **parent's** variables have to be among the child's, and inside brackets. `List<Bitmap>` isn't a
`List<Image>` unless a line says so.

Two steps are **built in.** `await` takes a Promise or a Future, and `unwrap` takes an Optional, an
Option or a Result. Each gives the first type in the angle or square brackets, unless a function of
the listing needs just that wrapper and gives the same result. They're exempt from the limit: they
open every such wrapper that's written or brought in, though never to `void` or `None`, and what they
give is brought in. So `Query<T>.all() -> Promise<List<T>>` leads on to a `List<User>`.

`Image?`, `Image | None`, `Image | null` and `Image | undefined` mean `Optional<Image>`, or Image as a
parameter's whole type. A line with any other union is skipped. As a parameter's whole type,
`Optional[Image]` in square brackets means Image too, but `Optional<Image>` needs the wrapper.
Anywhere else, `Optional[Image]` is a type of its own.

A type's entry and "Possible now" list uses, and a search shows each generic function once, as it's
written. Avoiding a use avoids all the uses of its function, now and after edits. Renaming a variable
keeps your tray, your suggestion and what you avoid.

## What a suggestion is made from

A result is *made from* a thing if that thing, or something made from it, is an argument or the
receiver of its call. Calls that you've already followed count.

The page takes the things under "I have" in order, and finds the first that the goal can be made
from, with no further call to an avoided function. The suggestion's last result is made from that
thing, even if another way is shorter. If there's no such thing, you just get a short way. Any
starting things that it isn't made from are named, as in "Doesn't use key, size." The way that's
drawn for missing inputs is chosen by the same rule, with those inputs last.

**The limit is that types can't tell which of your things matter most,** or what they're for. Only
that one thing is sure to be used, and any use of it counts. With Size before FileName, you may get
a blank picture of your size, so list what matters most first. And a blank picture that's the size
of your file is made from your file too, so avoid a function that you didn't mean.

A goal that's in your tray is reached, except that a suggestion that you're following a call at a
time runs to its end.

## Your own names

You can name each starting thing, and the page then uses that name wherever it showed its own. It
still names the results of calls. A name has 1 to 40 ASCII letters, digits and underscores, and
doesn't begin with a digit. Spaces around it are dropped, and a blank brings back the page's own.
Anything else is refused with a reason, and the old name stays.

The code has to mean what the tray does, so a name can't always be used as you typed it:

- One that you've given to another thing is refused.
- A reserved word gets a number, as in `class_2`. So does a name that would hide one of the listing's
  functions, or the module or class that its call begins with. The tray says why for as long as that
  lasts. An edit can start or end it, since what's remembered is the name that you typed.
- The page's own names give way to yours. If you call your FileName `file`, a File is `file_2`.

Naming is one step of Undo. It changes no call or argument, and doesn't set aside a suggestion that
you're following. Each library remembers its own names, through reloads and edits. A name is
forgotten when its thing leaves your tray, and trying a question forgets them all.

## The rules, and what's proved

These are proved for every library and tray, and a use counts as a function. Unless a folder is
given, the files are in site/src/rules. Three gaps apply to all the rules:

- The proofs start from the library as the page has read it. Reading your listing, and finding every
  use and generic parent in it, is only tested. So a way that takes a skipped line isn't found.
- How your clicks and typing reach the rules (site/src/session.stet), and all that the page draws,
  is only tested.
- The proofs are about answers that are returned. A search can't run out of stack, or panic outside
  the eight functions that outlook.stet lists. That it doesn't panic in those, and that it ends, is
  only tested.

1. **Every argument in a suggested sequence is in the starting tray or comes from an earlier call.**
   Each has its parameter's type or a subtype of it, and the same holds for the calls that you follow
   by hand. Following a suggested function, once you have its arguments, makes the call that's shown
   (tray.stet). A suggestion adds only calls to your tray, and then has the goal (outlook.stet).
   No two things get the same name, none gets one from the list of reserved words, and a thing has
   the same name in the suggestion as in your tray (script.stet).
   *Only tested:* that the list is complete, and that a call is written with its own arguments' names.
2. **A subtype may stand in for its parent, never the reverse.** Two different types never stand in
   for each other (hierarchy.stet). A type stands in for its declared parents, and for others only
   by way of those (library.stet). An `extends` line with no variables lets the child and its
   subtypes stand in for the parents and their ancestors, and allows nothing else. It's refused just
   when it would close a circle, and then adds no type or parent (site/src/notation/assembly.stet).
   Adding a generic function, such as `await`, never lets one type stand in for another
   (library.stet).
   *Only tested:* which types a generic `type` line gives parents to, and when it's refused.
3. **An unreachable goal is reported with inputs that are missing.** A goal is called out of reach
   just when no sequence of the functions that you allow reaches it (reach.stet, outlook.stet). One
   to three sets of inputs are then named. The functions that you allow can't make any of those
   inputs from your tray, though one that you avoid might. Each set is enough to reach the goal, and
   none of its inputs could be left out. None is there only to be awaited or unwrapped: each is the
   goal, or is passed to one of the listing's own functions in the way that's drawn (gaps.stet).
   *Only tested:* that the sets differ, that they're root causes, and that the goal itself is named
   only when nothing else would help.
4. **If the goal can be made from something that you started with, the suggestion makes it from the
   first such thing** (route.stet). That goes for the rest of a suggestion that you're following
   (outlook.stet), and for the way with missing inputs, unless the goal itself is what's missing
   (gaps.stet). The things that count as unused are just the starting things that the last result
   isn't made from, in order (tray.stet).
5. **A goal that's in your tray is reached,** unless what's suggested is the rest of the calls that
   you were following (outlook.stet). "Follow the next call" remembers the rest. Those calls are set
   aside just when the tray, the goal or what's avoided differs from what it was. They're forgotten
   when a question is tried. They outlast an edit just when the listing still has their goal and
   starting things, and each of them can still be made (site/src/workspace.stet, trail.stet).
   *Only tested:* that the page suggests the remembered calls and runs them to their end, and that
   they're the same calls after an edit.
6. **No further call to a function that you avoid is suggested.** That goes for a fresh suggestion,
   the rest of one that you're following, and the way with missing inputs (outlook.stet, gaps.stet).
   Avoiding a generic function avoids every use of it, and nothing is avoided that isn't on your
   list (avoidance.stet).
   *Only tested:* that "Avoid" puts the right function on that list, that it's shown there once, and
   which generic function a use belongs to.
7. **A removal or an edit takes out of your tray just what it has to.** The starting things that the
   library knows stay, once each and in order. A call stays, in its order and with the arguments that
   it had, unless it's removed, its signature is gone, or its arguments are gone or no longer fit.
   Nothing is added. A tray that's recorded for saving and then rebuilt is unchanged (trail.stet).
   Choosing another argument changes only that argument (tray.stet). An edit keeps the goal and the
   avoided functions that the listing still has, and trying a question or following a suggestion
   leaves the listing alone (site/src/workspace.stet).
   *Only tested:* how a signature is spelled, and that an edit which leaves no tray, goal or avoided
   function starts at the first question. So is what rebuilding relies on: that no signature is
   repeated, and that the starting things come first and are of different, known types.
8. **A type's entry lists each function that makes it once, and each that accepts it once,** with
   those that it inherits, and no others. A function's heading is a type that it returns or takes, and
   no heading is empty or repeated (lookup.stet). A function is said to need just those of its types
   that your tray lacks (tray.stet), and adding one to a library adds just the types that it mentions
   (library.stet).
   *Only tested:* the order of the headings, and which one a function goes under if several would do.
9. **In each use of a listing's generic function, a variable stands for one type throughout** its
   needs and its result. Only part of that is proved: each use has just one type for each variable,
   which is a written type and isn't `void` or `None`. The needs and the result are all filled in
   from that same choice (expansion.stet, generic.stet).
   *Only tested:* the filling in itself, which puts each type where its variable was. So is finding
   a line's variables and the written types, which line wins a use, and the built-in steps.
10. **A starting thing has the name that you gave it, unless that's a reserved word or would hide a
    function.** In just those cases, the page has a reason to give you. Your name never turns up on
    another thing or on a result, and all that rule 1 says of names still holds (script.stet). A
    name is refused just when it has the wrong form or you've given it to another thing, and then
    nothing changes (names.stet). Naming changes nothing that's saved but the names, so your tray
    and a suggestion that you're following stay as they were. A name outlasts a removal or an edit
    just when its thing does, and trying a question forgets them all (site/src/workspace.stet).
    *Only tested:* that the name you type is the one that's kept, which spaces are dropped, which
    names would hide a function, the wording of the reasons, and that older work opens.
11. **A type that you've typed exactly, but for spaces around it, is first among a field's options,**
    and the others are in the order of a search (lookup.stet).
    *Only tested:* that order, and that Enter chooses the first option.

The rest is only tested: that a suggestion is short and uses every result that it adds, the map, how
the page spells its own names, undo, saving and the notice of damaged work. The search and the
missing inputs are also compared with calling every function, on generated libraries, and Undo in
two tabs with plain stacks. Uses, generic parents and the built-in steps are compared with trying
every written type for every variable. For rule 1, generated code is read back.

## Where the brief is silent

- A suggestion is short, but isn't always the shortest. Each input takes its own cheapest way, and a
  result that's used twice is counted once.
- You're following a suggestion once you've pressed "Follow the next call". That outlasts a reload,
  Undo, and making its next call by hand. Any other change to the tray, the goal or what's avoided
  sets it aside, and the page answers afresh. It returns once all three are as they were, in whatever
  order the functions were avoided.
- A suggestion that you're following, or have set aside, outlasts an edit if the listing still has
  its goal, all its starting things and the signatures of all its calls, and their arguments still
  fit. A function that you avoid may go, and so may a call in your tray that the suggestion doesn't
  use. While an edit gives an earlier starting thing a way to the goal, the page answers afresh.
- Any other edit forgets the suggestion, as does trying a question or following another suggestion.
  Then only Undo brings it back.
- Passing a thing doesn't use it up, and the starting tray has at most one thing of each type.
- A type that you already have isn't an option under "I have", even if you type it exactly.
- Names are case-sensitive, so `Box` and `box` are two. One that's numbered may pass 40 characters.
  A generic function with no use is never called, so no name counts as hiding it.
- A letter is declared as `Unit` is, by a `type` line that's accepted and names it as the type or a
  parent. It may be in any alphabet. `A?` means `Optional<A>`, so that A is a variable too.
- A variable is a whole type, so a line with `T::Item` or `T<Image>` is reported and skipped. So is
  one with a variable that only an optional parameter has.
- The whole name before the dot has to be written for it to be a receiver, so `os.path.join` stays a
  module's function beside a type `path`, as does `list.of` beside `list[Row]`. A line such as
  `os.show(self: Image)` gives its receiver two types, and is reported and skipped.
- A use brings in the types of its parameters and its result, but not those inside their brackets.
  A generic line's types that have no variable are in the index even if it has no use.
- A generic parent that would make a circle is reported even if no type matches it. Its note goes to
  each type that has none of its own.
- The built-in steps go by the exact name, so `io::Result<File>` needs a line of its own. Only the
  first type in the brackets is their variable, so a `Result<Image, void>` can be unwrapped.
- The Future that `async` adds counts as written, but a line's variables and uses go by its result
  without it. So the B of `async f(A) -> B` is still a plain type. Promise and Future go by the exact
  name here too, so an `asyncio.Future[Row]`, or a variable that stands for a Promise, is wrapped.
- `None | Image` and `Image | null | undefined` count as other unions. A receiver written `Image?` is
  an `Optional<Image>`, and so is a parameter that's written `Optional<Image>`.
- A function that you avoided stays avoided if an edit makes it a use, but the other uses don't join
  it. `await` and `unwrap` stay avoided through any edit. Work that was saved when `T` was just a name
  opens without the things, the goal and the avoided functions that had a variable.
- Work that was saved when a line was read differently opens with its listing whole, and loses what an
  edit of that line would take out. So a function that you avoided is allowed again if it now gives a
  Future, or takes an Image for an `Optional[Image]`.
- The editor counts a generic function once, and leaves the built-in ones out. "Possible now" counts
  uses.
- The number of uses has no limit. A few lines that reorder or replace the variables of a type that
  has many can have millions, and are then as slow as if those were written out. That goes for `type`
  lines too, even ones that end up skipped as a circle.
- Optional parameters come last, and calls leave them out. A function that returns nothing is marked
  when it's possible, but can't be followed.
- A result of `void`, `None` or `()` is no result, even if the listing has such a type. So is `Unit`,
  unless a `type` line that's accepted, anywhere in the listing, names it as the type or a parent.
- Two functions count as a repeat if they differ only in their optional parameters, or in `static`.
  The second is reported and skipped.
- The code is in no real language. A word that Python 3 or JavaScript in strict mode always reserves
  counts as a name that's taken, so a Class is `class_2`. So do `arguments` and `eval`, which strict
  mode won't assign to. Other languages' words aren't avoided.
- The missing inputs are root causes where there are any: the `Credentials` that nothing makes, and
  not the `Session` that they'd make. An avoided function makes nothing. Types that can only be made
  from each other have no root, so then any type from there to the goal may be named.
- In finding a root, `await` and `unwrap` make nothing. A function that makes a wrapper makes what's
  in it, unless it needs that already, bare or wrapped. A goal that could only come from opening a
  missing wrapper is itself what's missing. An input is said to be for the first of the listing's own
  functions that takes it.
- Tabs share their work. One that has missed another's change catches up instead of saving over it,
  and the editor asks before it replaces a listing that has changed since it opened.
- Each library has its own Undo and Redo, of up to 200 steps. They last until you reload, or another
  tab changes that library. They never change or switch to another library, and never erase what
  another tab has saved.
- If the browser can't save, the page says so and goes on, and that work lasts until the tab is
  reloaded or closed. It doesn't ask before you leave, since that would interrupt browsing.
- If the saved work is damaged, every library starts afresh, and the page opens at the one that you
  chose last. It says "Your saved work couldn't be read." and lets you copy the old text, at each
  visit until you dismiss that. The browser then keeps the text under "workspaces.old". If it has no
  room for the text twice, new work can't be saved until you dismiss the notice and reload.
- The index shows a type under its first parent. Its entry lists them all.

## The code

In site/src, notation/ reads a listing and rules/ has the logic, with no vars or views. Variables are
filled in as a listing is read (rules/expansion.stet), so the search only ever sees plain functions.
session.stet has the state and every change to it, and views/ draws it.

The page uses Stet's look, icons, combobox, dialog, toasts, tooltips, shortcuts, uploads, tree_view,
code_view, zoomable and undo. It leaves out data_table, since a signature reads as one line and not
as columns, and panes, since the parts have to stack and scroll as one page on a phone. The notice of
damaged work isn't a toast, since a toast goes as soon as its button is pressed.
